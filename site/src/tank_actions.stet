// The buttons for whatever the server says that this person may do to a tank.
import calls
import time
import widgets/dialog
import ../../src/access { Action }
import ../../src/reports
import ../../src/tanks { Tank }
import ../../src/visits
import ./tank_dialogs { ClaimDialog, ConfirmRepairDialog, ReportDownDialog, RescheduleDialog }

pub view TankActions(tank: Tank, today: time.Date, offers_reports: Bool = true) {
  var opened: Action? = none
  live as_list: List<Tank> = [tank]
  live decision = calls.deciding_on(@as_list)

  <div class="row actions">
    if tank.allowed.has(:take_claim) {
      <button class="primary" on.click={@opened = :take_claim}>"Claim this repair"</button>
    }
    if tank.visit is not none { <VisitActions tank={tank} today={today}/> }
    if offers_reports and tank.allowed.has(:report_working) {
      <button on.click={await Server.reports.working(@decision.seen)}>"Report working"</button>
    }
    if offers_reports and tank.allowed.has(:report_down) {
      <button on.click={@opened = :report_down}>
        if tank.fault is none { "Report down" } else { "Edit fault" }
      </button>
    }
  </div>
  match @opened {
    some(:take_claim) => <ClaimDialog chosen={@as_list} today={today} on.close={@opened = none}/>
    some(:report_down) => <ReportDownDialog seen={@decision.seen} on.close={@opened = none}/>
    else => {}
  }
}

// This begins with the claim, so a change from before that doesn't stop its buttons.
view VisitActions(tank: Tank, today: time.Date) {
  var opened: Action? = none
  live decision = calls.deciding_on(tank)

  if tank.allowed.has(:confirm) {
    <button class="primary" on.click={@opened = :confirm}>"Confirm repair"</button>
  }
  if tank.allowed.has(:reschedule) {
    <button on.click={@opened = :reschedule}>"Change day"</button>
  }
  if tank.allowed.has(:release) {
    <button
      on.click={if await ask_to_release(tank) { await Server.visits.release(@decision.seen) }}
    >
      "Release"
    </button>
  }
  match @opened {
    some(:confirm) => <ConfirmRepairDialog seen={@decision.seen} on.close={@opened = none}/>
    some(:reschedule) => <RescheduleDialog
      seen={@decision.seen}
      today={today}
      on.close={@opened = none}
    />
    else => {}
  }
}

fn ask_to_release(tank: Tank) -> Bool {
  whose = if tank.visit is some(visit) and not visit.is_mine { "{visit.holder}'s" } else { "your" }
  await dialog.confirm(
    "Release {whose} claim on {tank.name}?",
    detail: "The tank stays down, and any technician can claim it.",
    accept: "Release claim",
  )
}
