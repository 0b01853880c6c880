// The form that asks for an outing, beside the map.
import icons { Icon }
import router
import ../../share/tank_fields { Fault }
import ../../src/planner
import ./frame { Field }
import ./trips

// These are kept, just as they were entered, while the person looks at a proposal and comes back.
var most_stops = "4"
var most_steps = "60"
var unticked: List<Fault> = []

pub view PlannerPanel(has_base: Bool) {
  var found_nothing = false

  fn tick(fault: Fault, is_ticked: Bool) {
    @unticked.retain(other => other != fault)
    if not is_ticked { @unticked.push(fault) }
  }

  <hgroup>
    <h2>"Plan an outing"</h2>
    <p>
      "Find the unclaimed repairs that would restore the most hexagons, from the base and back."
    </p>
  </hgroup>
  if not has_base {
    <p class="empty">"The planner needs a base. A coordinator can set one under Layout."</p>
    return
  }

  <form
    on.input={@found_nothing = false}
    on.submit={
      @found_nothing = false
      proposal = await Server.planner.propose(form)
      route = proposal.route else {
        @found_nothing = true
        return
      }

      // They may have gone elsewhere while they waited.
      if router.query("plan") is none { return }
      numbers = route.stops.map(stop => stop.number)
      router.push(trips.proposal_address(numbers, proposal.may_fall_short))
    }
  >
    <div class="limits">
      <Field
        label="Most stops"
        name="most_stops"
        inputmode="numeric"
        autocomplete="off"
        value={@most_stops}
        on.input={@most_stops = value}
      />
      <Field
        label="Most steps, there and back"
        name="most_steps"
        inputmode="numeric"
        autocomplete="off"
        value={@most_steps}
        on.input={@most_steps = value}
      />
    </div>
    <fieldset name="faults" class="faults">
      <legend>"Faults that you're equipped for"</legend>
      for fault in Fault.all {
        <label>
          <input
            type="checkbox"
            name="faults"
            value={fault.name}
            checked={not @unticked.has(fault)}
            on.change={tick(fault, checked)}
          />
          {fault.label}
        </label>
      }
    </fieldset>
    if @found_nothing {
      <p class="alert warning" role="alert">
        "No outing was found. Nothing within your limits restores a hexagon."
      </p>
    }
    <footer><button class="primary">"Find the best outing"</button></footer>
  </form>
}

pub view PlannerLink(label: Str, ...a) {
  <a href="/?plan=true" ...><Icon name={icons.route}/>{label}</a>
}
