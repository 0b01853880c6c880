// What a report on several tanks does about the faults that they already have.
import ./tank_fields { Fault }

// Whether the chosen tanks are all down with the same fault, which a report then replaces. Any
// other report leaves out those that are down. `faults` has each tank's, or none if it isn't down.
pub fn is_new_diagnosis(faults: [Fault?]) -> Bool {
  faults.all(fault => fault is not none and fault == faults[0])
}
