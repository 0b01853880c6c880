// Tanks that change after they've been ticked. Of the 61, T17 and T25 are on the table's first
// page, and T55 is on its second.
import test_tabs { BrowserTab, css }
import server/scenarios { TestClient, wait }
import ../../share/tank_fields { Fault, Note }
import ../logbook
import ../main { play }
import ../tanks
import ../team {
  Team, lay_out, new_team, press, release, report_fault, report_working, take_claim, tank,
}

with scenarios, test_tabs

// The rest are unreported.
fn team_with_radio_faults(numbers: [Int]) -> Team {
  team = new_team()
  lay_out(team, tanks: 61)
  if not numbers.is_empty() { report_fault(team.bo, numbers, :radio) }
  team
}

// This waits for the open pages to get it.
fn drawn_report(person: TestClient, number: Int, fault: Fault, note: Note = "") {
  report_fault(person, [number], fault, note)
  wait(5s)
}

fn is_refused_for(tab: BrowserTab, tank: Str) -> Bool {
  tab.has_text(css("body"), "Nothing was saved, because {tank} has changed since you chose it.")
}

test "ticking another tank doesn't let a report or a removal past a colleague's newer report" {
  is_removal = each(false, true)
  play(() => {
    team = team_with_radio_faults([])
    tab = (if is_removal { team.coordinator } else { team.ana }).open_tab("/tanks")
    press(tab, ["Select T17", "Next page"])
    drawn_report(team.bo, 17, :water_leak, "Liner torn")
    entries = team.bo.send(Server.logbook.page(none))
    decision: List<Text> = if is_removal {
      ["Remove 2 tanks", "Remove"]
    } else {
      ["Report 2 working"]
    }

    tab.click("Select T55")
    press(tab, decision)
    expect tank(team.bo, 17).fault == :water_leak and tank(team.bo, 17).note == "Liner torn"
    expect tank(team.bo, 55).status is :unreported and is_refused_for(tab, "T17 (17)")
    expect team.bo.send(Server.logbook.page(none)) == entries

    press(tab, decision)
    left = team.bo.send(Server.tanks.list()).filter(it => it.number is 17 | 55)
    expect if is_removal { left.is_empty() } else { left.count(it => it.status is :working) == 2 }
  })
}

test "a tank is watched from its latest tick, whatever is done to the other ticks" {
  (changed, then, is_refused): (Int, List<Text>, Bool) = each(
    (17, [], true),
    (17, ["Previous page", "Select T17", "Select T17"], false),
    (17, ["Select T55", "Select T55"], true),
    (55, [], false),
  )

  play(() => {
    team = team_with_radio_faults([17, 55])
    tab = team.ana.open_tab("/tanks")
    press(tab, ["Select T17", "Next page"])
    drawn_report(team.bo, changed, :radio, "Own antenna snapped")
    tab.click("Select T55")
    press(tab, then)
    tab.click("Report 2 down")
    tab.type("Fault", "electronics")
    tab.type("Note for whoever goes", "Lightning")
    tab.click("Save report")
    if is_refused {
      expect tank(team.bo, 17).note == "Own antenna snapped" and is_refused_for(tab, "T17 (17)")
      expect tab.value("Fault") == "electronics"
        and tab.value("Note for whoever goes") == "Lightning"
      tab.click("Save report")
    }

    expect tank(team.bo, 17).note == "Lightning" and tank(team.bo, 55).fault == :electronics
  })
}

test "a report doesn't clear a newer fault, even if its button went away and came back" {
  is_claimed = each(true, false)
  play(() => {
    team = team_with_radio_faults([25])
    tab = team.ana.open_tab("/tanks")
    press(tab, ["Select T25", "Next page"])
    if is_claimed { take_claim(team.bo, [25]) } else { report_working(team.bo, [25]) }
    wait(5s)
    drawn_report(team.bo, 25, :water_leak)
    if is_claimed { release(team.bo, 25) }
    wait(5s)
    tab.click("Report 1 working")
    expect tank(team.bo, 25).fault == :water_leak and is_refused_for(tab, "T25 (25)")
  })
}

test "a report doesn't clear a newer note, even if another ticked tank has left the search" {
  play(() => {
    team = team_with_radio_faults([17, 18, 19])
    tab = team.ana.open_tab("/tanks")
    tab.type(css("input[type=search]"), "radio")
    press(tab, ["Select T17", "Select T18", "Select T19"])
    drawn_report(team.bo, 18, :radio, "Own antenna snapped")
    report_working(team.bo, [17])
    wait(5s)
    tab.click("Report 2 working")
    expect tank(team.bo, 18).status is :down and tank(team.bo, 19).status is :down
    expect is_refused_for(tab, "T18 (18)")
  })
}

test "a refusal names three of the changed tanks, and says how many more" {
  (changed, names): (List<Int>, Text) = each(
    ([15, 17, 19], "T15 (15), T17 (17), and T19 (19)"),
    ([15, 17, 19, 25, 95], "T15 (15), T17 (17), T19 (19), and 2 more"),
  )

  play(() => {
    team = team_with_radio_faults([])
    tab = team.ana.open_tab("/tanks")
    press(tab, [css("thead input[type=checkbox]"), "Select all 61"])
    report_fault(team.bo, changed, :water_leak)
    wait(5s)
    tab.click("Report 61 working")
    expect tab.has_text(css("body"), "because {names} have changed since you chose them.")
    tab.click("Report 61 working")
    expect team.bo.send(Server.tanks.list()).all(it => it.status is :working)
  })
}

test "an open form doesn't replace a fault that it left out, once another tank leaves the search" {
  play(() => {
    team = team_with_radio_faults([18])
    report_fault(team.bo, [17], :battery)
    tab = team.ana.open_tab("/tanks")
    tab.type(css("input[type=search]"), "down")
    press(tab, ["Select T17", "Select T18", "Report 2 down"])
    tab.type("Note for whoever goes", "Lightning")
    report_working(team.bo, [17])
    wait(5s)
    tab.click("Save report")
    expect tank(team.bo, 18).fault == :radio and is_refused_for(tab, "T17 (17)")
    expect tab.is_visible("This replaces its fault and note.")
    tab.click("Save report")
    expect tank(team.bo, 18).note == "Lightning" and tank(team.bo, 17).status is :working
  })
}
