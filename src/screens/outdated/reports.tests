// Reports and removals, when a tank has changed since it was chosen. In an array of 61, T17 and T25
// are on the table's first page, and T55 is on its second.
import calls { Edit }
import test_tabs { BrowserTab, css }
import server/scenarios { TestClient, becomes_true, wait }
import ../../../share/tank_fields { Fault, Note }
import ../../account { signed_in }
import ../../layout { Placement }
import ../../logbook
import ../../main { play }
import ../../tanks
import ../../team {
  Team, lay_out, new_team, press, release, remove_tanks, report_fault, report_working, take_claim,
  tank, working_team,
}
import ../tanks as tanks_screen { team_without_a_tower, tick_all }

with scenarios, test_tabs

// The rest are unreported.
fn team_with_radio_faults(numbers: [Int]) -> Team {
  team = new_team()
  lay_out(team, tanks: 61)
  if not numbers.is_empty() { report_fault(team.bo, numbers, :radio) }
  team
}

// This waits for the open pages to get it.
fn drawn_report(person: TestClient, number: Int, fault: Fault, note: Note = "") {
  report_fault(person, [number], fault, note)
  wait(5s)
}

fn is_refused_for(tab: BrowserTab, tank: Str) -> Bool {
  tab.has_text(css("body"), "Nothing was saved, because {tank} has changed since you chose it.")
}

// ## Under Tanks

test "a report is stopped if a colleague has just reported one of its tanks down" {
  play(() => {
    team = new_team()
    lay_out(team, tanks: 7)
    tab = team.ana.open_tab("/tanks")
    tab.click(css("thead input[type=checkbox]"))
    report_fault(team.bo, [55], :battery)
    tab.click("Report 7 working")
    expect tab.has_text(css("body"), "changed since") and tank(team.ana, 55).status is :down
  })
}

test "a report of a fault is stopped if a colleague has reported one since the tank was ticked" {
  play(() => {
    team = working_team(tanks: 37)
    tab = team.ana.open_tab("/tanks")
    press(tab, ["Select T25", "Select T26"])
    report_fault(team.bo, [26], :battery)
    expect becomes_true(15s, () => tab.is_visible("Battery"))
    tab.click("Report 2 down")
    tab.click("Save report")
    expect tank(team.bo, 26).fault == :battery and tank(team.bo, 25).status is :working
  })
}

test "ticking another tank doesn't let a report or a removal past a colleague's newer report" {
  is_removal = each(false, true)
  play(() => {
    team = team_with_radio_faults([])
    tab = (if is_removal { team.coordinator } else { team.ana }).open_tab("/tanks")
    press(tab, ["Select T17", "Next page"])
    drawn_report(team.bo, 17, :water_leak, "Liner torn")
    entries = team.bo.send(Server.logbook.page(none))
    decision: List<Text> = if is_removal {
      ["Remove 2 tanks", "Remove"]
    } else {
      ["Report 2 working"]
    }

    tab.click("Select T55")
    press(tab, decision)
    expect tank(team.bo, 17).fault == :water_leak and tank(team.bo, 17).note == "Liner torn"
    expect tank(team.bo, 55).status is :unreported and is_refused_for(tab, "T17 (17)")
    expect team.bo.send(Server.logbook.page(none)) == entries

    press(tab, decision)
    left = team.bo.send(Server.tanks.list()).filter(it => it.number is 17 | 55)
    expect if is_removal { left.is_empty() } else { left.count(it => it.status is :working) == 2 }
  })
}

test "a tank is watched from its latest tick, whatever is done to the other ticks" {
  (changed, then, is_refused): (Int, List<Text>, Bool) = each(
    (17, [], true),
    (17, ["Previous page", "Select T17", "Select T17"], false),
    (17, ["Select T55", "Select T55"], true),
    (55, [], false),
  )

  play(() => {
    team = team_with_radio_faults([17, 55])
    tab = team.ana.open_tab("/tanks")
    press(tab, ["Select T17", "Next page"])
    drawn_report(team.bo, changed, :radio, "Own antenna snapped")
    tab.click("Select T55")
    press(tab, then)
    tab.click("Report 2 down")
    tab.type("Fault", "electronics")
    tab.type("Note for whoever goes", "Lightning")
    tab.click("Save report")
    if is_refused {
      expect tank(team.bo, 17).note == "Own antenna snapped" and is_refused_for(tab, "T17 (17)")
      expect tab.value("Fault") == "electronics"
        and tab.value("Note for whoever goes") == "Lightning"
      tab.click("Save report")
    }

    expect tank(team.bo, 17).note == "Lightning" and tank(team.bo, 55).fault == :electronics
  })
}

test "a report doesn't clear a newer fault, even if its button went away and came back" {
  is_claimed = each(true, false)
  play(() => {
    team = team_with_radio_faults([25])
    tab = team.ana.open_tab("/tanks")
    press(tab, ["Select T25", "Next page"])
    if is_claimed { take_claim(team.bo, [25]) } else { report_working(team.bo, [25]) }
    wait(5s)
    drawn_report(team.bo, 25, :water_leak)
    if is_claimed { release(team.bo, 25) }
    wait(5s)
    tab.click("Report 1 working")
    expect tank(team.bo, 25).fault == :water_leak and is_refused_for(tab, "T25 (25)")
  })
}

test "a report doesn't clear a newer note, even if another ticked tank has left the search" {
  play(() => {
    team = team_with_radio_faults([17, 18, 19])
    tab = team.ana.open_tab("/tanks")
    tab.type(css("input[type=search]"), "radio")
    press(tab, ["Select T17", "Select T18", "Select T19"])
    drawn_report(team.bo, 18, :radio, "Own antenna snapped")
    report_working(team.bo, [17])
    wait(5s)
    tab.click("Report 2 working")
    expect tank(team.bo, 18).status is :down and tank(team.bo, 19).status is :down
    expect is_refused_for(tab, "T18 (18)")
  })
}

test "each new change stops a report once, and the refusal names only that tank" {
  play(() => {
    team = working_team(tanks: 61, down: [17, 18])
    tab = team.ana.open_tab("/tanks")
    press(tab, ["Select T17", "Select T18"])
    for number in [17, 18] {
      drawn_report(team.bo, number, :battery, "Cables chewed")
      tab.click("Report 2 working")
      expect is_refused_for(tab, "T{number} ({number})")
      expect tank(team.bo, 17).status is :down and tank(team.bo, 18).status is :down
    }

    tab.click("Report 2 working")
    expect tank(team.bo, 17).status is :working and tank(team.bo, 18).status is :working
  })
}

test "a ticked tank's new name stops a report once, and is in the refusal" {
  play(() => {
    team = working_team(tanks: 61, down: [17])
    tab = team.ana.open_tab("/tanks")
    tab.click("Select T17")
    was = Placement { name: "T17", column: 2, row: -4 }
    renaming = Server.layout.update(17, Edit.of(was, Placement { ..was, name: "Alba" }))
    _ = team.coordinator.send(renaming)
    wait(5s)
    tab.click("Report 1 working")
    expect tank(team.bo, 17).status is :down
      and tab.is_visible(
        "Nothing was saved, because Alba (17) has changed since you chose it. Check it and try again."
      )
    tab.click("Report 1 working")
    expect tank(team.bo, 17).status is :working
  })
}

test "the person's own changes on another device don't hide a colleague's earlier one" {
  play(() => {
    team = working_team(tanks: 61, down: [25])
    (tab, other_device) = (team.ana.open_tab("/tanks"), signed_in("ana"))
    tab.click("Select T25")
    drawn_report(team.bo, 25, :water_leak)
    take_claim(other_device, [25])
    wait(5s)
    release(other_device, 25)
    wait(5s)
    tab.click("Report 1 working")
    expect tank(team.bo, 25).fault == :water_leak and is_refused_for(tab, "T25 (25)")
    tab.click("Report 1 working")
    expect tank(team.bo, 25).status is :working
  })
}

test "a refusal names three of the changed tanks, and says how many more" {
  (changed, names): (List<Int>, Text) = each(
    ([15, 17, 19], "T15 (15), T17 (17), and T19 (19)"),
    ([15, 17, 19, 25, 95], "T15 (15), T17 (17), T19 (19), and 2 more"),
  )

  play(() => {
    team = team_with_radio_faults([])
    tab = team.ana.open_tab("/tanks")
    press(tab, [css("thead input[type=checkbox]"), "Select all 61"])
    report_fault(team.bo, changed, :water_leak)
    wait(5s)
    tab.click("Report 61 working")
    expect tab.has_text(css("body"), "because {names} have changed since you chose them.")
    tab.click("Report 61 working")
    expect team.bo.send(Server.tanks.list()).all(it => it.status is :working)
  })
}

test "removing a claimed tank is refused for its claim, and not for its holder's new name" {
  play(() => {
    team = working_team(tanks: 7, down: [55])
    take_claim(team.ana, [55])
    tab = team.coordinator.open_tab("/tanks")
    tab.click("Select T55")
    team.ana.send(Server.account.rename("Anita"))
    wait(5s)
    press(tab, ["Remove T55", "Remove"])
    expect tab.has_text(css("body"), "Anita has claimed T55.")
  })
}

// ## While a form is open

test "an open form doesn't replace a fault that it left out, once another tank leaves the search" {
  play(() => {
    team = team_with_radio_faults([18])
    report_fault(team.bo, [17], :battery)
    tab = team.ana.open_tab("/tanks")
    tab.type(css("input[type=search]"), "down")
    press(tab, ["Select T17", "Select T18", "Report 2 down"])
    tab.type("Note for whoever goes", "Lightning")
    report_working(team.bo, [17])
    wait(5s)
    tab.click("Save report")
    expect tank(team.bo, 18).fault == :radio and is_refused_for(tab, "T17 (17)")
    expect tab.is_visible("This replaces its fault and note.")
    tab.click("Save report")
    expect tank(team.bo, 18).note == "Lightning" and tank(team.bo, 17).status is :working
  })
}

test "a note on ticked tanks stays in its form if one of them is removed meanwhile" {
  play(() => {
    team = working_team(tanks: 7)
    tab = team.ana.open_tab("/tanks")
    press(tab, ["Select T55", "Select T56", "Report 2 down"])
    tab.type("Note for whoever goes", "Hail")
    remove_tanks(team.coordinator, [56])
    wait(5s)
    expect tab.value("Note for whoever goes") == "Hail" and tab.is_visible("Report 1 down")
    tab.click("Save report")
    expect tab.is_visible("There's no tank 56 in the array.")
    tab.click("Save report")
    expect tank(team.bo, 55).note == "Hail"
  })
}

test "a fault isn't taken to be over because it's the only one left while the form is open" {
  play(() => {
    team = team_without_a_tower()
    tab = tick_all(team.ana)
    press(tab, ["Report 7 working", "Radio link (6 tanks)"])
    report_working(team.bo, [45, 46, 54, 55, 64, 65])
    wait(5s)
    tab.click("Report working")
    tab.click("Report working")
    expect tab.is_visible("Tick at least one fault that's over.")
    expect tank(team.ana, 56).fault == :water_leak
  })
}

// ## In a tank's panel

test "a tank that goes down while its panel is open is reported working with one press" {
  play(() => {
    team = working_team(tanks: 7)
    tab = team.ana.open_tab("/?tank=55")
    report_fault(team.bo, [55], :battery)
    wait(5s)
    tab.click("Report working")
    expect tank(team.bo, 55).status is :working
  })
}

test "a panel's report is stopped by a change, even if its button went away and came back" {
  play(() => {
    team = working_team(tanks: 7, down: [55])
    tab = team.ana.open_tab("/?tank=55")
    report_working(team.bo, [55])
    wait(5s)
    report_fault(team.bo, [55], :battery)
    wait(5s)
    tab.click("Report working")
    expect tank(team.bo, 55).status is :down and tab.has_text(css("body"), "T55 (55) has changed")
  })
}

test "a report that's slow to arrive doesn't undo a newer one" {
  play(() => {
    team = working_team(tanks: 7, down: [55])
    tab = team.ana.open_tab("/?tank=55")
    tab.set_network(:late_request(5s))
    tab.click("Report working")
    report_fault(team.bo, [55], :water_leak, "Still leaking")
    wait(30s)
    expect tank(team.bo, 55).status is :down and tab.has_text(css("body"), "changed since")
  })
}

test "a slow report doesn't undo a newer one that only says the tank is still down" {
  play(() => {
    team = working_team(tanks: 7, down: [55])
    tab = team.ana.open_tab("/?tank=55")
    tab.set_network(:late_request(5s))
    tab.click("Report working")
    report_fault(team.bo, [55], :battery)
    wait(30s)
    expect tank(team.bo, 55).status is :down and tab.has_text(css("body"), "changed since")
  })
}
