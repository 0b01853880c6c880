// Working on one tank from the board, in the array of 37 that board.tests describes.
import test_tabs { BrowserTab, css }
import server/scenarios { becomes_true }
import ../main { play }
import ../team { lay_out, new_team, report_fault, take_claim, tank, working_team }

with scenarios, test_tabs

fn count(tab: BrowserTab) -> Text { copy tab.texts(css(".figures dd"))[0] }
fn buttons(tab: BrowserTab) -> List<Text> { tab.texts(css(".actions button")) }

test "a technician reports a fault, claims the repair, and confirms it" {
  play(() => {
    tab = working_team(tanks: 37).bo.open_tab("/")
    tab.click("T55 (55), working")
    expect tab.is_visible("All six of its neighbors work, so its hexagon counts.")
    tab.click("Report down")
    tab.type("Fault", "solar_panel")
    tab.type("Note for whoever goes", "Hail")
    tab.click("Save report")
    expect count(tab) == "12 of 19" and tab.texts(css(".note")) == ["Hail"]
    expect tab.is_visible("Repairing only this tank would restore 7 hexagons.")
    expect tab.count(css(".tile.restored")) == 7

    tab.click("Claim this repair")
    tab.type("Day of the visit", "2027-03-02")
    tab.click("Claim")
    expect count(tab) == "12 of 19" and tab.is_visible("You, tomorrow")

    tab.click("Confirm repair")
    tab.type("What you did", "New panel")
    tab.click("Yes, it's working")
    expect count(tab) == "19 of 19"
    expect tab.texts(css(".entries .what")) == [
      "bo repaired it.",
      "bo claimed it for Mar 2.",
      "bo reported it down: solar panel.",
      "ana reported it and 36 others working.",
      "Coordinator added it.",
    ]
    expect tab.texts(css(".entries .badge")) == ["+7 hexagons", "−7 hexagons", "+19 hexagons"]
  })
}

test "each person gets just the buttons that they can use" {
  play(() => {
    team = working_team(tanks: 37, down: [55])
    take_claim(team.ana, [55])
    expect buttons(team.ana.open_tab("/?tank=55"))
      == ["Confirm repair", "Change day", "Release", "Edit fault"]
    expect buttons(team.bo.open_tab("/?tank=55")) == ["Edit fault"]
    expect buttons(team.coordinator.open_tab("/?tank=55")) == ["Release", "Edit fault"]
    expect buttons(team.observer.open_tab("/?tank=55")).is_empty()
  })
}

test "a working tank says what its hexagon is waiting for" {
  play(() => {
    tab = working_team(tanks: 37, down: [55, 56]).observer.open_tab("/")
    tab.type("Find a tank", "65")
    tab.press_in("Find a tank", "enter")
    expect tab.texts(css(".own-hexagon")) == ["Its hexagon is waiting for T55 and T56."]
    tab.click("T58 (58), working")
    expect tab.texts(css(".own-hexagon"))
      == ["It has fewer than six neighbors, so it only helps theirs."]
    tab.visit("/?tank=7")
    expect tab.is_visible("There's no tank 7 in the array.")
  })
}

test "a new tank is reported working with one press" {
  play(() => {
    team = new_team()
    lay_out(team, tanks: 1)
    tab = team.ana.open_tab("/?tank=55")
    tab.click("Report working")
    expect tank(team.ana, 55).status is :working and buttons(tab) == ["Report down"]
  })
}

test "editing a fault starts from what was reported" {
  play(() => {
    team = working_team(tanks: 37)
    report_fault(team.ana, [55], :radio, "Bent mast")
    tab = team.bo.open_tab("/?tank=55")
    tab.click("Edit fault")
    expect tab.value("Fault") == "radio" and tab.value("Note for whoever goes") == "Bent mast"
  })
}

test "the coordinator releases someone's claim, after being asked" {
  play(() => {
    team = working_team(tanks: 37, down: [55])
    take_claim(team.ana, [55])
    (office, field) = (team.coordinator.open_tab("/?tank=55"), team.ana.open_tab("/?tank=55"))
    office.click("Release")
    expect office.is_visible("Release ana's claim on T55?")
    office.click("Release claim")
    expect becomes_true(15s, () => field.is_visible("The claim was ana's."))
    expect buttons(field) == ["Claim this repair", "Report working", "Edit fault"]
  })
}
