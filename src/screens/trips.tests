// Pairs and longer trips, in the array of 37 that board.tests describes.
import calls { Edit }
import test_tabs { BrowserTab, css }
import server/scenarios { wait }
import ../layout { Placement }
import ../main { play }
import ../reports
import ../team {
  Team, press, release, report_fault, report_working, take_claim, tank, working_team,
}

with scenarios, test_tabs

fn outlook(tab: BrowserTab) -> Text { copy tab.texts(css(".outlook p"))[0] }

test "a technician opens a pair from the ranking, and claims both" {
  play(() => {
    team = working_team(tanks: 37, down: [55, 56])
    tab = team.bo.open_tab("/")
    tab.click(css(".repairs strong", text: "T55 + T56"))
    expect outlook(tab)
      == "This trip would restore 10 hexagons. That includes 4 that no single repair would."
    expect tab.texts(css(".stops .worth")) == ["3 alone", "3 alone"]
    expect tab.count(css(".tile.restored")) == 10

    tab.click("Claim both")
    tab.click("Claim")
    expect tab.texts(css(".stops .badge")) == ["You, today", "You, today"]
    expect tab.texts(css(".figures dd"))
      == ["9 of 19", "35 of 37", "2", "2 worth +10 once confirmed"]
  })
}

// Three tanks that all touch are in 12 hexagons. Each has 2 to itself, each two share 1, and all
// three are in the other 3.
test "a trip grows by the map or by a suggestion, and counts each hexagon once" {
  play(() => {
    tab = working_team(tanks: 37, down: [55, 56, 65]).ana.open_tab("/?tank=55")
    tab.click("Plan a trip with others")
    expect outlook(tab) == "This trip would restore 2 hexagons."
    expect tab.texts(css(".additions .worth")) == ["3 more", "3 more"]

    tab.click("T56 (56), down")
    expect tab.texts(css(".outlook .gain")) == ["+5"]
      and tab.texts(css(".additions .worth")) == ["7 more"]
    tab.click("Add T65")
    expect tab.texts(css(".outlook .gain")) == ["+12"] and tab.address() == "/?trip=55-56-65"
    tab.click("Take out T55")
    expect tab.texts(css(".stops a")) == ["T56", "T65"]
  })
}

test "only the free half of a pair is offered, and an observer is offered neither" {
  play(() => {
    team = working_team(tanks: 37, down: [55, 56])
    take_claim(team.ana, [55])
    expect team.observer.open_tab("/?trip=55-56").count(css(".side-panel button.primary")) == 0
    tab = team.bo.open_tab("/?trip=55-56")
    tab.click("Claim T56")
    tab.click("Claim")
    expect tank(team.bo, 55).visit?.holder == "ana" and tank(team.bo, 56).visit?.holder == "bo"
  })
}

test "if half of a pair is taken while the form is open, neither is claimed" {
  play(() => {
    team = working_team(tanks: 37, down: [55, 56])
    tab = team.bo.open_tab("/?trip=55-56")
    tab.click("Claim both")
    take_claim(team.ana, [56])
    wait(15s)
    tab.click("Claim")
    expect tab.is_visible("ana holds the claim on T56 (56).") and tank(team.bo, 55).status is :down
    tab.click("Claim")
    expect tank(team.bo, 55).status is :down

    press(tab, ["Cancel", "Claim T55", "Claim"])
    expect holders(team) == ["bo", "ana"]
  })
}

type Change = moved | new_fault

fn change_56(team: Team, change: Change) {
  was = Placement { name: "T56", column: 1, row: 0 }
  match change {
    :moved =>
      _ = team.coordinator.send(Server.layout.update(56, Edit.of(was, Placement { ..was, row: 5 })))
    :new_fault => report_fault(team.bo, [56], :water_leak)
  }
}

fn holders(team: Team) -> List<Text> {
  [55, 56].map(number => tank(team.bo, number).visit?.holder else "nobody")
}

test "a trip isn't claimed if a tank changes while the form is open, until it's looked at again" {
  (change, is_drawn, reopens) =
    (each(Change.moved, :new_fault), each(true, false), each(true, false))
  play(() => {
    team = working_team(tanks: 7, down: [55, 56])
    tab = team.ana.open_tab("/?trip=55-56")
    tab.click("Claim both")
    if is_drawn {
      change_56(team, change)
      wait(5s)
      tab.click("Claim")
    } else {
      tab.set_network(:late_request(5s))
      tab.click("Claim")
      change_56(team, change)
      tab.set_network(:ok)
      wait(30s)
    }

    expect holders(team) == ["nobody", "nobody"]
      and tab.has_text(css(".form-error"), "changed since")

    now = if change is :moved {
      "row 5, and its fault is: battery."
    } else {
      "row 0, and its fault is: water leak."
    }

    expect tab.texts(css("dialog .alert"))
      == ["T56 (56) has changed since you opened this. It's at column 1, {now}"]

    if reopens { press(tab, ["Cancel", "Claim both"]) }

    tab.click("Claim")
    expect holders(team) == ["ana", "ana"]
  })
}

// What Bo does besides changing the fault of 55.
type Extra = claims_another | nothing | holds_it_meanwhile | repairs_it_first

test "a claim is refused once for a new fault, whatever else has happened since it was offered" {
  (address, extra, presses): (Text, Extra, List<Text>) = each(
    ("/?trip=54-55-56", :claims_another, ["Claim the other 2"]),
    ("/?trip=55", :nothing, ["Add T56", "Claim both"]),
    ("/?tank=55", :holds_it_meanwhile, ["Claim this repair"]),
    ("/?trip=55", :repairs_it_first, ["Claim T55"]),
  )

  play(() => {
    team = working_team(tanks: 37, down: [54, 55, 56])
    tab = team.ana.open_tab(address)
    if extra is :holds_it_meanwhile { take_claim(team.bo, [55]) }
    if extra is :repairs_it_first { report_working(team.bo, [55]) }
    wait(5s)
    report_fault(team.bo, [55], :water_leak)
    wait(5s)
    if extra is :claims_another { take_claim(team.bo, [56]) }
    if extra is :holds_it_meanwhile { release(team.bo, 55) }
    wait(5s)

    press(tab, presses + ["Claim"])
    expect [54, 55, 56].all(number => tank(team.bo, number).visit?.holder != "ana")
    expect tab.texts(css("dialog .alert")) == [
      "T55 (55) has changed since you opened this. It's at column 0, row 0, and its fault is: water leak.",
    ]

    tab.click("Claim")
    expect holders(team)[0] == "ana"
  })
}

test "a tank that's taken off a trip and put back is still watched from when it was first on it" {
  goes_back = each(true, false)
  play(() => {
    team = working_team(tanks: 7, down: [55, 56])
    tab = team.ana.open_tab("/?trip=55-56")
    tab.click("Take out T55")
    report_fault(team.bo, [55], :water_leak)
    wait(5s)
    if goes_back { tab.back() } else { tab.click("Add T55") }
    wait(5s)
    tab.click("Claim both")
    tab.double_click("Claim")
    expect holders(team) == ["nobody", "nobody"] and tab.has_text(css("dialog"), "water leak")
  })
}

test "a change from before a trip or a panel offered a tank doesn't stop its claim" {
  (address, down, presses): (Text, List<Int>, List<Text>) = each(
    ("/?tank=55", [], ["Claim this repair"]),
    ("/?trip=56", [55, 56], ["Add T55", "Claim both"]),
    (
      "/?trip=55-56",
      [55, 56],
      ["All repairs", css(".repairs strong", text: "T55 + T56"), "Claim both"],
    ),
  )

  play(() => {
    team = working_team(tanks: 7, down: down)
    tab = team.ana.open_tab(address)
    report_fault(team.bo, [55], :water_leak)
    wait(5s)
    press(tab, presses + ["Claim"])
    expect holders(team)[0] == "ana"
  })
}

test "a change to a tank that isn't on the trip doesn't stop its claim" {
  play(() => {
    team = working_team(tanks: 7, down: [55, 56])
    tab = team.ana.open_tab("/?trip=55-56")
    tab.click("Claim both")
    report_fault(team.bo, [54], :battery)
    wait(5s)
    tab.click("Claim")
    expect holders(team) == ["ana", "ana"]
  })
}

test "if half of a pair is repaired while the form is open, the other isn't claimed" {
  play(() => {
    team = working_team(tanks: 7, down: [55, 56])
    tab = team.ana.open_tab("/?trip=55-56")
    tab.click("Claim both")
    report_working(team.bo, [56])
    wait(5s)
    tab.click("Claim")
    expect tab.is_visible("T56 (56) isn't reported down, so there's no repair to claim.")
    expect holders(team) == ["nobody", "nobody"]
  })
}

test "a claim isn't stopped by the technician's own changes to the trip or the fault" {
  (address, presses): (Text, List<Text>) = each(
    ("/?trip=55", ["Add T56", "Claim both", "Claim"]),
    ("/?trip=54-55-56", ["Take out T54", "Claim both", "Claim"]),
    ("/?tank=55", ["Edit fault", "Save report", "Claim this repair", "Claim"]),
  )

  play(() => {
    team = working_team(tanks: 37, down: [54, 55, 56])
    tab = team.ana.open_tab(address)
    press(tab, presses)
    expect holders(team)[0] == "ana"
  })
}

test "an address with repeats, working tanks or nonsense in it adds nothing" {
  play(() => {
    tab = working_team(tanks: 37, down: [55]).ana.open_tab("/?trip=55-55-56-x-7")
    expect tab.texts(css(".stops a")) == ["T55"]
      and outlook(tab) == "This trip would restore 7 hexagons."
  })
}

test "a tank lists the pairs that it's in" {
  play(() => {
    tab = working_team(tanks: 37, down: [54, 55, 56, 28]).ana.open_tab("/?tank=55")
    expect tab.texts(css(".pairs a")) == ["With T54", "With T56"]
    expect tab.texts(css(".pairs .worth")) == ["6 hexagons", "6 hexagons"]
    tab.click("With T56")
    expect tab.texts(css(".stops a")) == ["T55", "T56"]
  })
}

test "the suggestions are the unclaimed repairs that add most, best first" {
  play(() => {
    team = working_team(tanks: 37, down: [28, 55, 56, 82])
    take_claim(team.bo, [82])
    tab = team.ana.open_tab("/?trip=55")
    expect tab.texts(css(".additions .worth")) == ["7 more", "1 more"]
    expect tab.is_visible("Add T28") and not tab.is_visible("Add T82")
  })
}

test "each stop has its own gain" {
  play(() => {
    tab = working_team(tanks: 37, down: [55, 56, 58]).ana.open_tab("/?trip=55-56")
    expect tab.texts(css(".stops .worth")) == ["3 alone", "2 alone"]
  })
}
