// The table of tanks.
import test_tabs { BrowserTab, css }
import server/scenarios { TestClient, wait }
import ../logbook
import ../main { play }
import ../tanks
import ../team {
  Team, as_seen, lay_out, new_team, press, report_fault, take_claim, tank, working_team,
}

with scenarios, test_tabs

test "a row has its tank's status, fault, claim and site" {
  play(() => {
    team = working_team(tanks: 37, down: [46])
    take_claim(team.ana, [46])
    tab = team.observer.open_tab("/tanks")
    tab.type(css("input[type=search]"), "T46")
    expect tab.texts(css("tbody tr > *"))
      == ["T46", "46", "Claimed", "Mar 1, 2027", "Battery", "ana", "1", "-1"]
  })
}

test "a technician reports a whole new array working, and then two of its tanks down" {
  play(() => {
    team = new_team()
    lay_out(team, tanks: 7)
    tab = team.ana.open_tab("/tanks")
    tab.click(css("thead input[type=checkbox]"))
    tab.click("Report 7 working")
    expect tab.texts(css("tbody .badge")).all(status => status == "Working")

    tab.click("Select T45")
    tab.click("Select T65")
    tab.click("Report 2 down")
    expect warnings(tab).is_empty()
    tab.type("Fault", "radio")
    tab.click("Save report")
    expect tab.texts(css("tbody .badge")).join(" ")
      == "Down Working Working Working Working Working Down"
    expect tab.count(css("tbody input:checked")) == 0
  })
}

test "reporting a selection working leaves out a tank that someone has claimed" {
  play(() => {
    team = working_team(tanks: 37, down: [25, 26, 27])
    take_claim(team.bo, [26])
    tab = team.ana.open_tab("/tanks")
    press(tab, ["Select T25", "Select T26", "Select T27"])
    expect not tab.is_visible("Remove 3 tanks")
    tab.click("Report 2 working")
    expect [25, 26, 27].map(number => tank(team.ana, number).status)
      == [:working, :claimed, :working]
  })
}

test "a new search unticks everything" {
  play(() => {
    team = working_team(tanks: 61)
    tab = team.ana.open_tab("/tanks")
    for number in [17, 55] {
      tab.type(css("input[type=search]"), "{number}")
      tab.click("Select T{number}")
    }

    press(tab, ["Report 1 down", "Save report"])
    expect tank(team.bo, 55).status is :down and tank(team.bo, 17).status is :working
  })
}

test "the coordinator removes every tank, and not just those on the first page" {
  play(() => {
    team = working_team(tanks: 37)
    tab = team.coordinator.open_tab("/tanks")
    tab.click(css("thead input[type=checkbox]"))
    tab.click("Select all 37")
    tab.click("Remove 37 tanks")
    tab.click("Remove")
    expect team.ana.send(Server.tanks.list()).is_empty()
  })
}

// ## When a radio tower fails

// A single hexagon, in which 56 leaks.
fn team_with_a_leak() -> Team {
  team = working_team(tanks: 7)
  report_fault(team.ana, [56], :water_leak, "Liner torn")
  team
}

pub fn tick_all(person: TestClient) -> BrowserTab {
  tab = person.open_tab("/tanks")
  tab.click(css("thead input[type=checkbox]"))
  tab
}

fn warnings(tab: BrowserTab) -> List<Text> { tab.texts(css("dialog .alert")) }

test "a tower's failure leaves out a tank that's already down, and keeps its leak and its claim" {
  play(() => {
    team = team_with_a_leak()
    take_claim(team.bo, [56])
    leaking = tank(team.ana, 56)
    wait(5m)

    tab = tick_all(team.ana)
    tab.click("Report 7 down")
    expect tab.is_visible("What's wrong with 6 tanks?")
    expect warnings(tab)
      == ["1 tank is left out, since it's already down. It keeps its fault and note."]
    tab.type("Fault", "radio")
    tab.click("Save report")
    expect tank(team.ana, 56) == leaking and tank(team.ana, 55).fault == :radio
    entry = team.ana.send(Server.logbook.page(none)).entries[0]
    expect entry.event == :reported_down(:radio) and entry.tank_count == 6
  })
}

test "the form counts each tank that it leaves out, even if those share a fault" {
  play(() => {
    tab = tick_all(working_team(tanks: 7, down: [55, 56]).ana)
    tab.click("Report 7 down")
    expect warnings(tab)
      == ["2 tanks are left out, since they're already down. They keep their faults and notes."]
  })
}

test "tanks with the same fault get a new diagnosis, but not once their faults differ" {
  play(() => {
    team = working_team(tanks: 7)
    report_fault(team.ana, [55, 56], :unknown, "Silent")
    since = tank(team.ana, 55).since
    wait(5m)

    tab = team.ana.open_tab("/tanks")
    press(tab, ["Select T55", "Select T56", "Report 2 down"])
    expect warnings(tab) == ["This replaces their fault and notes."]
    tab.type("Fault", "battery")
    tab.click("Save report")
    for now in as_seen(team.ana, [55, 56]).value {
      expect now.fault == :battery and now.note == "" and now.since == since
    }

    press(tab, ["Select T56", "Report 1 down"])
    expect warnings(tab) == ["This replaces its fault and note."]
    tab.type("Fault", "water_leak")
    tab.click("Save report")
    entries = team.ana.send(Server.logbook.page(none))

    press(tab, ["Select T55", "Select T56", "Report 2 down"])
    expect warnings(tab) == [
      "All 2 tanks are left out, since they're already down with different faults. To change a fault, tick only tanks that share it.",
    ]
    tab.type("Fault", "radio")
    tab.click("Save report")
    expect tab.is_visible(
      "Nothing was saved, since these tanks are already down with different faults."
    )
    expect team.ana.send(Server.logbook.page(none)) == entries
    expect tank(team.ana, 55).fault == :battery and tank(team.ana, 56).fault == :water_leak
  })
}

// A single hexagon, in which 56 leaks and the other six are down for their radio link.
pub fn team_without_a_tower() -> Team {
  team = team_with_a_leak()
  report_fault(team.ana, [45, 46, 54, 55, 56, 64, 65], :radio)
  team
}

test "a tower's return asks which faults are over, and leaves the leak as it was" {
  play(() => {
    team = team_without_a_tower()
    leaking = tank(team.ana, 56)
    tab = tick_all(team.ana)
    tab.click("Report 7 working")
    expect tab.texts(css("dialog label")) == ["Radio link (6 tanks)", "Water leak (1 tank)"]
    expect tab.count(css("dialog input:checked")) == 0
    tab.click("Report working")
    expect tab.is_visible("Tick at least one fault that's over.")
    expect tank(team.ana, 55).status is :down

    tab.click("Radio link (6 tanks)")
    tab.click("Report working")
    expect tab.count(css("dialog")) == 0 and tab.count(css("tbody input:checked")) == 0
    expect tank(team.ana, 56) == leaking
    tab.click("Board")
    expect tab.texts(css(".figures dd"))[..2] == ["0 of 1", "6 of 7"]
    expect tab.texts(css(".repairs strong")) == ["T56"]
      and tab.texts(css(".repairs .gain")) == ["+1"]
  })
}

test "if both faults are over, all seven tanks work, in one entry" {
  play(() => {
    tab = tick_all(team_without_a_tower().ana)
    press(tab, [
      "Report 7 working",
      "Radio link (6 tanks)",
      "Water leak (1 tank)",
      "Report working",
    ])

    expect tab.count(css("tbody input:checked")) == 0
    tab.click("Logbook")
    expect tab.texts(css(".entries .what"))[..2]
      == ["ana reported 7 tanks working.", "ana reported 6 tanks down: radio link."]
    expect tab.texts(css(".entries .badge"))[0] == "+1 hexagon"
  })
}

test "nothing is asked about a claimed tank's fault, since it's left out" {
  play(() => {
    team = team_without_a_tower()
    take_claim(team.bo, [56])
    tick_all(team.ana).click("Report 6 working")
    expect tank(team.ana, 55).status is :working and tank(team.ana, 56).status is :claimed
  })
}

test "an unreported tank is reported working whichever fault is over, and the form says so" {
  play(() => {
    team = new_team()
    lay_out(team, tanks: 7)
    report_fault(team.ana, [55], :battery)
    report_fault(team.ana, [56], :unknown)
    tab = tick_all(team.ana)
    tab.click("Report 7 working")
    expect tab.has_text(css("dialog"), "5 unreported tanks will be reported working too.")
    press(tab, ["Cause unknown (1 tank)", "Report working"])
    expect tab.texts(css("tbody .badge")).join(" ")
      == "Working Working Working Down Working Working Working"
  })
}

test "no fault is ticked to begin with, even if one was before" {
  play(() => {
    tab = tick_all(team_without_a_tower().ana)
    press(tab, ["Report 7 working", "Water leak (1 tank)"])
    if each(true, false) {
      tab.click("Cancel")
    } else {
      wait(5s)
      tab.reload()
      tab.click(css("thead input[type=checkbox]"))
    }

    tab.click("Report 7 working")
    expect tab.count(css("dialog input")) == 2 and not tab.is_checked("Water leak (1 tank)")
  })
}
