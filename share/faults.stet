// What a report on several tanks does about the faults that they already have.
import ./tank_fields { Fault }

// Whether the chosen tanks are all down with the same fault, which a report then replaces. Any
// other report leaves out those that are down. `faults` has each tank's, or none if it isn't down.
pub fn is_new_diagnosis(faults: [Fault?]) -> Bool {
  faults.all(fault => fault is not none and fault == faults[0])
}

// Whether they have more than one fault between them. If so, someone who reports them working has
// to say which are over.
pub fn are_several(faults: [Fault?]) -> Bool {
  claim result == any a in faults {
    any b in faults { a is not none and b is not none and a != b }
  }

  first = faults.find_where(fault => fault is not none) else return false
  faults.any(fault => fault is not none and fault != faults[first])
}
