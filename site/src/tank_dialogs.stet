// The forms that report, claim and confirm. Each is open for as long as it's drawn. decisions.stet
// explains `watch` and `seen`.
import calls { Seen }
import time
import widgets/dialog { Dialog }
import widgets/toasts
import ../../share/faults
import ../../share/observatory { most_days_ahead }
import ../../share/shown_tank { Tank }
import ../../share/tank_fields { Fault, Note }
import ../../src/reports
import ../../src/visits
import ./decisions { changed_since, form_tanks, watcher }
import ./frame { Field, FormButtons }
import ./trips
import ./words

pub view ReportDownDialog(tanks: List<Tank>, watch: watcher, on.done, on.close) {
  live kept = form_tanks(tanks, watch)
  live only = if tanks is [tank] { some(tank) } else { none }
  live is_diagnosis = faults.is_new_diagnosis(tanks.map(tank => tank.fault))
  live reported = tanks.filter(tank => @is_diagnosis or tank.fault is none)
  live left_out = tanks.size - @reported.size

  // Once a tank has gone, the report may replace faults that it was to leave out. So it's refused
  // for that tank first, and the next press goes on without it.
  fn save(fault: Fault, note: Note) {
    sent = @kept.to_send(tanks)
    @kept.start_over()
    await watch.decide(sent, seen => await Server.reports.down(seen, fault, note))
  }

  <Dialog aria-label="Report a fault" on.close={on.close()}>
    // allow(unchecked-edit): `decide` refuses it if someone else has changed the fault or the note.
    <form
      on.submit={
        await save(form)
        on.done()
        on.close()
      }
    >
      <h2>
        "What's wrong with {words.several(if @reported.is_empty() { tanks } else { @reported })}?"
      </h2>
      if @is_diagnosis {
        <p class="alert warning">
          if @only is none {
            "This replaces their fault and notes."
          } else {
            "This replaces its fault and note."
          }
        </p>
      } else if @left_out > 0 {
        <p class="alert warning">{why_left_out(@left_out, tanks.size)}</p>
      }
      <label>
        "Fault"
        <select name="fault" value={(@only?.fault else Fault.unknown).name}>
          for fault in Fault.all { <option value={fault.name}>{fault.label}</option> }
        </select>
      </label>
      <NoteField label="Note for whoever goes" value={@only?.note else ""}/>
      <FormButtons accept="Save report" on.cancel={on.close()}/>
    </form>
  </Dialog>
}

fn why_left_out(count: Int, chosen: Int) -> Text {
  if count == 1 {
    return "1 tank is left out, since it's already down. It keeps its fault and note."
  }

  tanks = "{count.with_commas()} tanks are left out, since they're already down"
  if count < chosen { return "{tanks}. They keep their faults and notes." }
  "All {tanks} with different faults. To change a fault, tick only tanks that share it."
}

pub view FaultsOverDialog(tanks: List<Tank>, watch: watcher, on.done, on.close) {
  live known = tanks.map(tank => tank.fault)
  live unreported = @known.count(fault => fault is none)

  fn save(over: List<Fault>) {
    await watch.decide(tanks, seen => await Server.reports.faults_over(seen, over))
  }

  <Dialog aria-label="Report tanks working" on.close={on.close()}>
    <form
      on.submit={
        await save(form)
        await on.done()
        on.close()
      }
    >
      <h2>"Which faults are over?"</h2>
      <p class="muted">
        "Tanks with a fault that you don't tick stay down."
        if @unreported > 0 {
          " {@unreported.with_noun("unreported tank", "unreported tanks")} will be reported working too."
        }
      </p>
      <fieldset name="over" aria-label="Faults that are over">
        for fault in Fault.all if @known.has(fault) {
          <label>
            <input type="checkbox" name="over" value={fault.name}/>
            "{fault.label} ({@known.count(it => it == fault).with_noun("tank", "tanks")})"
          </label>
        }
      </fieldset>
      <FormButtons accept="Report working" on.cancel={on.close()}/>
    </form>
  </Dialog>
}

// If someone else takes one of its tanks meanwhile, the server says so at every press, and doesn't
// quietly claim the rest.
pub view ClaimDialog(claimable: List<Tank>, watch: watcher, today: time.Date, on.close) {
  live kept = form_tanks(claimable, watch)
  live numbers = trips.numbers_of(@kept.opened_on)
  live still_free = claimable.filter(tank => @numbers.has(tank.number))
  live changed = changed_since(@kept.opened_on, @still_free)

  fn save(day: time.Date) {
    sent = @kept.to_send(@still_free)
    await watch.decide(sent, seen => await Server.visits.claim_tanks(seen, day))
  }

  <Dialog aria-label="Claim a repair" on.close={on.close()}>
    // allow(unchecked-edit): Today is only a suggestion, and replaces nothing.
    <form
      on.submit={
        await save(form)
        toasts.show("Claimed. It's under Visits.", kind: :success)
        on.close()
      }
    >
      <h2>"Claim {words.several(@kept.opened_on)}"</h2>
      for tank in @changed {
        <p class="alert warning">
          "{words.label(tank)} has changed since you opened this. It's at {tank.site.label()}, and its fault is: {tank.fault?.label.lower_ascii() else ""}. {tank.note}"
        </p>
      }
      <p class="muted">
        "The visit will be yours alone. A repair only counts once you've confirmed it."
      </p>
      <DayField today={today} first_value={today}/>
      <FormButtons accept="Claim" on.cancel={on.close()}/>
    </form>
  </Dialog>
}

pub view RescheduleDialog(seen: Seen<Tank>, today: time.Date, on.close) {
  tank = seen.value

  <Dialog aria-label="Change the day" on.close={on.close()}>
    <form
      on.submit={
        await Server.visits.reschedule(seen, form)
        on.close()
      }
    >
      <h2>"When will you visit {tank.name}?"</h2>
      <DayField today={today} first_value={max(today, tank.visit?.day else today)}/>
      <FormButtons accept="Save day" on.cancel={on.close()}/>
    </form>
  </Dialog>
}

pub view ConfirmRepairDialog(seen: Seen<Tank>, on.close) {
  tank = seen.value

  <Dialog aria-label="Confirm a repair" on.close={on.close()}>
    <form
      on.submit={
        name = copy tank.name
        await Server.visits.confirm(seen, form)
        toasts.show("{name} is working again.", kind: :success)
        on.close()
      }
    >
      <h2>"Is {tank.name} working again?"</h2>
      <p class="muted">"This ends your claim, and counts the hexagons that it completes."</p>
      <NoteField label="What you did" value=""/>
      <FormButtons accept="Yes, it's working" on.cancel={on.close()}/>
    </form>
  </Dialog>
}

view DayField(today: time.Date, first_value: time.Date) {
  last = today.plus_days(most_days_ahead) else today

  <Field
    label="Day of the visit"
    name="day"
    type="date"
    value="{first_value}"
    min="{today}"
    max="{last}"
    required
  />
}

view NoteField(label: Str, value: Str) {
  <div>
    <label>
      {label} <textarea name="note" rows="3" placeholder="Optional" value={value}></textarea>
    </label>
  </div>
}
