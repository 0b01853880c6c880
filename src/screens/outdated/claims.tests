// Claims, when a tank has changed since a trip or its panel first offered it.
import calls { Edit }
import test_tabs { css }
import server/scenarios { wait }
import ../../layout { Placement }
import ../../main { play }
import ../../team {
  Team, press, release, remove_tanks, report_fault, report_working, take_claim, tank, working_team,
}

with scenarios, test_tabs

fn holders(team: Team) -> List<Text> {
  [55, 56].map(number => tank(team.bo, number).visit?.holder else "nobody")
}

// ## Before the form is opened

// What Bo does besides changing the fault of 55.
type Extra = claims_another | nothing | holds_it_meanwhile | repairs_it_first

test "a claim is refused once for a new fault, whatever else has happened since it was offered" {
  (address, extra, presses): (Text, Extra, List<Text>) = each(
    ("/?trip=54-55-56", :claims_another, ["Claim the other 2"]),
    ("/?trip=55", :nothing, ["Add T56", "Claim both"]),
    ("/?tank=55", :holds_it_meanwhile, ["Claim this repair"]),
    ("/?trip=55", :repairs_it_first, ["Claim T55"]),
  )

  play(() => {
    team = working_team(tanks: 37, down: [54, 55, 56])
    tab = team.ana.open_tab(address)
    if extra is :holds_it_meanwhile { take_claim(team.bo, [55]) }
    if extra is :repairs_it_first { report_working(team.bo, [55]) }
    wait(5s)
    report_fault(team.bo, [55], :water_leak)
    wait(5s)
    if extra is :claims_another { take_claim(team.bo, [56]) }
    if extra is :holds_it_meanwhile { release(team.bo, 55) }
    wait(5s)

    press(tab, presses + ["Claim"])
    expect [54, 55, 56].all(number => tank(team.bo, number).visit?.holder != "ana")
    expect tab.texts(css("dialog .alert")) == [
      "T55 (55) has changed since you opened this. It's at column 0, row 0, and its fault is: water leak.",
    ]

    tab.click("Claim")
    expect holders(team)[0] == "ana"
  })
}

test "a tank that's taken off a trip and put back is still watched from when it was first on it" {
  goes_back = each(true, false)
  play(() => {
    team = working_team(tanks: 7, down: [55, 56])
    tab = team.ana.open_tab("/?trip=55-56")
    tab.click("Take out T55")
    report_fault(team.bo, [55], :water_leak)
    wait(5s)
    if goes_back { tab.back() } else { tab.click("Add T55") }
    wait(5s)
    tab.click("Claim both")
    tab.double_click("Claim")
    expect holders(team) == ["nobody", "nobody"] and tab.has_text(css("dialog"), "water leak")
  })
}

test "a change from before a trip or a panel offered a tank doesn't stop its claim" {
  (address, down, presses): (Text, List<Int>, List<Text>) = each(
    ("/?tank=55", [], ["Claim this repair"]),
    ("/?trip=56", [55, 56], ["Add T55", "Claim both"]),
    (
      "/?trip=55-56",
      [55, 56],
      ["All repairs", css(".repairs strong", text: "T55 + T56"), "Claim both"],
    ),
  )

  play(() => {
    team = working_team(tanks: 7, down: down)
    tab = team.ana.open_tab(address)
    report_fault(team.bo, [55], :water_leak)
    wait(5s)
    press(tab, presses + ["Claim"])
    expect holders(team)[0] == "ana"
  })
}

test "a claim isn't stopped by the technician's own changes to the trip or the fault" {
  (address, presses): (Text, List<Text>) = each(
    ("/?trip=55", ["Add T56", "Claim both", "Claim"]),
    ("/?trip=54-55-56", ["Take out T54", "Claim both", "Claim"]),
    ("/?tank=55", ["Edit fault", "Save report", "Claim this repair", "Claim"]),
  )

  play(() => {
    team = working_team(tanks: 37, down: [54, 55, 56])
    tab = team.ana.open_tab(address)
    press(tab, presses)
    expect holders(team)[0] == "ana"
  })
}

// ## While the form is open

test "of two technicians who both open the form, the second is told who holds the claim" {
  play(() => {
    team = working_team(tanks: 37, down: [55])
    (ana, bo) = (team.ana.open_tab("/?tank=55"), team.bo.open_tab("/?tank=55"))
    ana.click("Claim this repair")
    bo.click("Claim this repair")
    ana.click("Claim")
    bo.click("Claim")
    expect bo.is_visible("ana holds the claim on T55 (55).")
    expect tank(team.bo, 55).visit?.holder == "ana"
  })
}

test "if half of a pair is taken while the form is open, neither is claimed" {
  play(() => {
    team = working_team(tanks: 37, down: [55, 56])
    tab = team.bo.open_tab("/?trip=55-56")
    tab.click("Claim both")
    take_claim(team.ana, [56])
    wait(15s)
    tab.click("Claim")
    expect tab.is_visible("ana holds the claim on T56 (56).") and tank(team.bo, 55).status is :down
    tab.click("Claim")
    expect tank(team.bo, 55).status is :down

    press(tab, ["Cancel", "Claim T55", "Claim"])
    expect holders(team) == ["bo", "ana"]
  })
}

test "if half of a pair is repaired while the form is open, the other isn't claimed" {
  play(() => {
    team = working_team(tanks: 7, down: [55, 56])
    tab = team.ana.open_tab("/?trip=55-56")
    tab.click("Claim both")
    report_working(team.bo, [56])
    wait(5s)
    tab.click("Claim")
    expect tab.is_visible("T56 (56) isn't reported down, so there's no repair to claim.")
    expect holders(team) == ["nobody", "nobody"]
  })
}

test "if half of a pair is removed while the form is open, the other needs a new form" {
  play(() => {
    team = working_team(tanks: 61, down: [55, 56])
    tab = team.ana.open_tab("/?trip=55-56")
    tab.click("Claim both")
    remove_tanks(team.coordinator, [56])
    wait(5s)
    for _ in 0..2 {
      tab.click("Claim")
      expect tab.is_visible("There's no tank 56 in the array.") and tank(team.bo, 55).visit is none
    }

    press(tab, ["Cancel", "Claim T55", "Claim"])
    expect tank(team.bo, 55).visit?.holder == "ana"
  })
}

type Change = moved | new_fault

fn change_56(team: Team, change: Change) {
  was = Placement { name: "T56", column: 1, row: 0 }
  match change {
    :moved =>
      _ = team.coordinator.send(Server.layout.update(56, Edit.of(was, Placement { ..was, row: 5 })))
    :new_fault => report_fault(team.bo, [56], :water_leak)
  }
}

test "a trip isn't claimed if a tank changes while the form is open, until it's looked at again" {
  (change, is_drawn, reopens) =
    (each(Change.moved, :new_fault), each(true, false), each(true, false))
  play(() => {
    team = working_team(tanks: 7, down: [55, 56])
    tab = team.ana.open_tab("/?trip=55-56")
    tab.click("Claim both")
    if is_drawn {
      change_56(team, change)
      wait(5s)
      tab.click("Claim")
    } else {
      tab.set_network(:late_request(5s))
      tab.click("Claim")
      change_56(team, change)
      tab.set_network(:ok)
      wait(30s)
    }

    expect holders(team) == ["nobody", "nobody"]
      and tab.has_text(css(".form-error"), "changed since")

    now = if change is :moved {
      "row 5, and its fault is: battery."
    } else {
      "row 0, and its fault is: water leak."
    }

    expect tab.texts(css("dialog .alert"))
      == ["T56 (56) has changed since you opened this. It's at column 1, {now}"]

    if reopens { press(tab, ["Cancel", "Claim both"]) }

    tab.click("Claim")
    expect holders(team) == ["ana", "ana"]
  })
}

test "a change to a tank that isn't on the trip doesn't stop its claim" {
  play(() => {
    team = working_team(tanks: 7, down: [55, 56])
    tab = team.ana.open_tab("/?trip=55-56")
    tab.click("Claim both")
    report_fault(team.bo, [54], :battery)
    wait(5s)
    tab.click("Claim")
    expect holders(team) == ["ana", "ana"]
  })
}
