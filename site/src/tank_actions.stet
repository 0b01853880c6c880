// The buttons for whatever the server says that this person may do to a tank.
import time
import widgets/dialog
import ../../share/shown_tank { Action, Tank }
import ../../src/reports
import ../../src/visits
import ./claim_button { ClaimButton }
import ./decisions { visit_watcher, watcher }
import ./tank_dialogs { ConfirmRepairDialog, ReportDownDialog, RescheduleDialog }
import ./trips

pub view TankActions(tank: Tank, today: time.Date, offers_reports: Bool = true) {
  var is_reporting_down = false
  live as_list: List<Tank> = [tank]
  live claimable = @as_list.filter(trips.can_claim)
  live reportable = @as_list.filter(it => it.allowed.has(:report_working))

  // Nobody has chosen a tank for a button before that's offered, so each has a watcher of its own.
  live down_watch = watcher(@as_list)
  live claim_watch = watcher(@claimable, remembers: true)
  live working_watch = watcher(@reportable, remembers: true)

  <div class="row actions">
    <ClaimButton
      claimable={@claimable}
      watch={@claim_watch}
      label="Claim this repair"
      today={today}
    />
    if tank.visit is not none { <VisitActions tank={tank} today={today}/> }
    if offers_reports and tank.allowed.has(:report_working) {
      <button
        on.click={await @working_watch.decide(@as_list, seen => await Server.reports.working(seen))}
      >
        "Report working"
      </button>
    }
    if offers_reports and tank.allowed.has(:report_down) {
      <button on.click={@is_reporting_down = true}>
        if tank.fault is none { "Report down" } else { "Edit fault" }
      </button>
    }
  </div>
  if @is_reporting_down {
    <ReportDownDialog tanks={@as_list} watch={@down_watch} on.close={@is_reporting_down = false}/>
  }
}

// This begins with the claim, so a change from before that doesn't stop its buttons.
view VisitActions(tank: Tank, today: time.Date) {
  var opened: Action? = none
  live watch = visit_watcher(tank)

  if tank.allowed.has(:confirm) {
    <button class="primary" on.click={@opened = :confirm}>"Confirm repair"</button>
  }
  if tank.allowed.has(:reschedule) {
    <button on.click={@opened = :reschedule}>"Change day"</button>
  }
  if tank.allowed.has(:release) {
    <button on.click={if await ask_to_release(tank) { await Server.visits.release(@watch.seen) }}>
      "Release"
    </button>
  }
  match @opened {
    some(:confirm) => <ConfirmRepairDialog seen={@watch.seen} on.close={@opened = none}/>
    some(:reschedule) => <RescheduleDialog
      seen={@watch.seen}
      today={today}
      on.close={@opened = none}
    />
    else => {}
  }
}

fn ask_to_release(tank: Tank) -> Bool {
  whose = if tank.visit is some(visit) and not visit.is_mine { "{visit.holder}'s" } else { "your" }
  await dialog.confirm(
    "Release {whose} claim on {tank.name}?",
    detail: "The tank stays down, and any technician can claim it.",
    accept: "Release claim",
  )
}
