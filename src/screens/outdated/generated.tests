// Nobody acts on a tank without being told that someone else has changed it since they chose it.
// These play generated steps on a page, beside a plain list of what its user hasn't been told. The
// user is the coordinator, who has every button, and the colleague is Bo.
import test_tabs { BrowserTab, css }
import server/scenarios { TestClient, wait }
import ../../account
import ../../layout { NewTank }
import ../../logbook
import ../../main { play }
import ../../team { Team, release, report_fault, report_working, take_claim, tank, working_team }

with scenarios, test_tabs

type Number = Int where 54 <= it <= 56

const numbers: List<Int> = [54, 55, 56]

// Every fault is a battery, so most of these leave the screen as it was before.
type Change = reported_down | repaired_and_down_again | reported_working | claimed | released

type Few<T> = List<T> where it.size <= 4
type Rounds<T> = List<T> where 3 <= it.size <= 5

data Scene { team: Team, tab: BrowserTab, untold: Set<Int> = Set() }

fn Scene.open(address: Str) -> Scene {
  team = working_team(tanks: 7, down: numbers)
  Scene { tab: team.coordinator.open_tab(address), team }
}

// The user's own changes come from another device. One that isn't allowed is skipped.
fn Scene.make(edit self, change: Change, number: Int, is_own: Bool) {
  person = copy (if is_own { @team.coordinator } else { @team.bo })
  allowed = tank(person, number).allowed
  match change {
    :reported_down => report_fault(person, [number], :battery)
    :repaired_and_down_again if allowed.has(:report_working) => {
      report_working(person, [number])
      wait(5s)
      report_fault(person, [number], :battery)
    }
    :reported_working if allowed.has(:report_working) => report_working(person, [number])
    :claimed if allowed.has(:take_claim) => take_claim(person, [number])
    :released if allowed.has(:release) => release(person, number)
    else => return
  }

  if not is_own { @untold.add(number) }
  wait(5s)
}

fn Scene.rename_colleague(self) {
  name = if @team.bo.send(Server.account.me()).name == "bo" { "Boris" } else { "bo" }
  @team.bo.send(Server.account.rename(account.UserName.of(name) else never))
  wait(5s)
}

fn own_entries(user: TestClient) -> List<Text> {
  entries = user.send(Server.logbook.page(none)).entries
  entries.filter(entry => entry.author == "Coordinator").map(entry => copy entry.id)
}

// Makes the press that sends a decision about `covered`, and returns whether that was saved. Bo
// reports `overtaken` down while it's on its way, so the page can't have had that.
fn Scene.send(
  edit self,
  label: Str,
  covered: [Int],
  overtaken: Number?,
  is_allowed: Bool = true,
) -> Bool {
  before = own_entries(@team.coordinator)
  if overtaken is some(number) {
    @tab.set_network(:late_request(5s))
    @tab.click(label)
    report_fault(@team.bo, [number], :battery)
    @untold.add(number)
    @tab.set_network(:ok)
    wait(30s)
  } else {
    @tab.click(label)
  }

  is_saved = own_entries(@team.coordinator).any(id => not before.has(id))
  to_tell = covered.filter(number => @untold.has(number))
  if not to_tell.is_empty() {
    expect not is_saved
    refusal = @tab.texts(css("[role=alert]")).join(" ")
    expect numbers.filter(number => refusal.contains("T{number}")) == to_tell
    for number in to_tell { _ = @untold.swap_remove(number) }
  } else {
    expect is_saved == is_allowed
  }

  if @tab.count(css("dialog")) > 0 { @tab.click("Cancel") }
  is_saved
}

// ## Under Tanks

type Button = working | down | remove

type TableStep =
  | tick(Number)
  | tick_page
  | by_colleague(Change, Number)
  | by_user(Change, Number)
  | new_name

// A tank is ticked and changed, anything else happens, and then a button is pressed.
data TableRound {
  number: Number,
  change: Change?,
  then: Few<TableStep>,
  button: Button,
  overtaken: Number?,
}

fn Scene.is_listed(self, number: Int) -> Bool { @tab.is_visible("Select T{number}") }

fn Scene.ticked(self) -> List<Int> {
  numbers.filter(number => @is_listed(number) and @tab.is_checked("Select T{number}"))
}

fn Scene.press(edit self, button: Button, overtaken: Number?) {
  ticked = @ticked()
  covered =
    ticked.filter(number => button is not :working or tank(@team.bo, number).status is :down)
  if covered.is_empty() { return }
  label = match button {
    :working => "Report {covered.size} working"
    :down => {
      @tab.click("Report {covered.size} down")
      @tab.type("Fault", "battery")
      "Save report"
    }
    :remove => {
      @tab.click(if covered is [only] { "Remove T{only}" } else { "Remove {covered.size} tanks" })
      "Remove"
    }
  }

  has_claim = covered.any(number => tank(@team.bo, number).status is :claimed)
  if not @send(label, covered, overtaken, is_allowed: button is not :remove or not has_claim) {
    expect @ticked() == ticked
  } else if button is :remove {
    for number in covered { @put_back(number) }
  }
}

fn Scene.put_back(self, number: Int) {
  added = NewTank { number, name: "T{number}", column: number - 55, row: 0 }
  @team.coordinator.send(Server.layout.add(added))
  report_fault(@team.bo, [number], :battery)
  wait(5s)
}

fn Scene.step(edit self, step: TableStep) {
  ticked = @ticked()
  @untold = Set.of(ticked.filter(number => @untold.has(number)))
  match step {
    :tick(number) => if @is_listed(number) { @tab.click("Select T{number}") }
    :tick_page => if numbers.any(number => @is_listed(number)) { @tab.click(css("thead input")) }
    :by_colleague(change, number) => @make(change, number, is_own: false)
    :by_user(change, number) => @make(change, number, is_own: true)
    :new_name => @rename_colleague()
  }
}

test "a report or a removal is refused just when there's a change to tell of" (
  rounds: Rounds<TableRound>,
) {
  set_time_limit(5m)
  search = each("T5", "battery")  // A tank leaves the second once it's working.
  play(() => {
    var scene = Scene.open("/tanks")
    scene.tab.type(css("input[type=search]"), search)
    for round in rounds {
      if not scene.is_listed(round.number) {
        scene.step(:by_colleague(:reported_down, round.number))
      }

      if not scene.ticked().has(round.number) { scene.step(:tick(round.number)) }
      if round.change is some(change) { scene.step(:by_colleague(change, round.number)) }
      for step in round.then { scene.step(step) }
      scene.press(round.button, round.overtaken)
    }
  })
}

// ## On a trip, and in a tank's panel

type ClaimStep = pick(Number) | by_colleague(Change, Number) | by_user(Change, Number) | new_name

// A tank is changed, anything else happens, and then whatever is offered is claimed.
data ClaimRound { number: Number, change: Change, then: Few<ClaimStep>, overtaken: Number? }

// The tanks that the trip or the panel shows. It's all in the address.
fn Scene.shown(self) -> List<Int> {
  numbers.filter(number => {
    @tab.address().contains("{number}") and tank(@team.bo, number).status is not :working
  })
}

fn Scene.offered(self) -> List<Int> {
  @shown().filter(number => tank(@team.bo, number).status is :down)
}

// Adds a tank to the trip, or takes it out, unless that would close the trip.
fn Scene.pick(self, number: Int) {
  is_working = tank(@team.bo, number).status is :working
  if is_working or @shown().all(other => other == number) { return }
  @tab.type("Find a tank", "{number}")
  @tab.press_in("Find a tank", "enter")
}

fn Scene.claim_offered(edit self, overtaken: Number?) {
  offered = @offered()
  if offered.is_empty() { return }
  @tab.click(css(".side-panel button.primary"))
  if not @send("Claim", offered, overtaken) { return }
  for number in offered { @make(:released, number, is_own: true) }
}

test "a claim is refused just when there's a change to tell of" (rounds: Rounds<ClaimRound>) {
  set_time_limit(5m)
  address = each("/?trip=55", "/?trip=54-55-56", "/?tank=55")
  play(() => {
    var scene = Scene.open(address)
    var ever_offered = Set.of(scene.offered())
    for round in rounds {
      for step in [ClaimStep.by_colleague(round.change, round.number)] + round.then {
        match step {
          :pick(number) => if address.contains("trip") { scene.pick(number) }
          :by_colleague(change, number) => scene.make(change, number, is_own: false)
          :by_user(change, number) => scene.make(change, number, is_own: true)
          :new_name => scene.rename_colleague()
        }

        for number in scene.offered() {
          if not ever_offered.has(number) { _ = scene.untold.swap_remove(number) }
          ever_offered.add(number)
        }
      }

      // Any other might be offered for the first time when it's reported down.
      was_offered = round.overtaken is some(number) and ever_offered.has(number)
      scene.claim_offered(if was_offered { round.overtaken } else { none })
    }
  })
}
