// The planner, in the array of 61 whose base is at column 0, row -5.
import test_tabs { BrowserTab, css }
import server/scenarios { TestClient, kill, start, wait }
import ../../share/hexagons { patch }
import ../../share/tank_fields { Fault }
import ../layout
import ../main { play }
import ../team {
  new_team, press, report_fault, report_working, set_base, take_claim, tank, team_with_base,
  working_team,
}
import ./routes { expect_trip }

with scenarios, test_tabs

const nothing = "No outing was found. Nothing within your limits restores a hexagon."

fn planner_for(person: TestClient) -> BrowserTab {
  tab = person.open_tab("/")
  tab.click("Plan an outing")
  tab
}

fn ask(tab: BrowserTab, stops: Int, steps: Int) {
  if tab.is_visible("Planner") { tab.click("Planner") }
  tab.type("Most stops", "{stops}")
  tab.type("Most steps, there and back", "{steps}")
  tab.click("Find the best outing")
}

fn entered(tab: BrowserTab) -> (Text, Text, List<Fault>) {
  ticked = Fault.all.filter(fault => tab.is_checked(fault.label))
  (tab.value("Most stops"), tab.value("Most steps, there and back"), ticked)
}

test "the best outing for each number of stops opens as a trip, which can be sent or changed" {
  play(() => {
    team = team_with_base(down: [27, 63, 65, 73])
    tab = planner_for(team.ana)
    expect entered(tab) == ("4", "60", Fault.all)
    ask(tab, 1, 60)
    expect_trip(tab, [27], legs: [4, 4], so_far: [5])
    ask(tab, 2, 60)
    expect_trip(tab, [27, 65], legs: [4, 4, 6], so_far: [5, 10])
    ask(tab, 3, 60)
    expect_trip(tab, [63, 73, 65], legs: [6, 1, 2, 6], so_far: [3, 8, 15])
    ask(tab, 5, 60)
    for shown in [copy tab, team.bo.open_tab(tab.address())] {
      expect_trip(shown, [27, 63, 73, 65], legs: [4, 4, 1, 2, 6], so_far: [5, 8, 13, 20])
      expect shown.count(css(".alert")) == 0
    }

    tab.click("Take out T27")
    expect_trip(tab, [63, 73, 65], legs: [6, 1, 2, 6], so_far: [3, 8, 15])
  })
}

test "fewer steps give a shorter outing, and then none" {
  play(() => {
    tab = planner_for(team_with_base(down: [27, 63, 65, 73]).ana)
    expected: List<(Int, List<Text>)> = [
      (15, ["T63", "T73", "T65"]),
      (14, ["T27", "T65"]),
      (13, ["T27"]),
      (8, ["T27"]),
      (7, []),
    ]
    for (steps, names) in expected {
      ask(tab, 3, steps)
      expect tab.texts(css(".stops a")) == names and tab.is_visible(nothing) == names.is_empty()
    }

    tab.type("Most steps, there and back", "8")
    expect not tab.is_visible(nothing)
  })
}

test "limits that are out of range are refused, saying why" {
  play(() => {
    tab = planner_for(team_with_base(down: [27]).ana)
    for (stops, steps, why) in [
      (6, 60, "Enter 1 to 5 stops."),
      (3, 0, "Enter 1 to 999 steps."),
      (3, 1000, "Enter 1 to 999 steps."),
    ] {
      ask(tab, stops, steps)
      expect tab.texts(css(".field-error")) == [why]
    }

    for fault in Fault.all { tab.click(fault.label) }
    ask(tab, 3, 60)
    expect tab.texts(css(".field-error")) == ["Tick at least one fault."]
  })
}

test "an outing keeps to free tanks with ticked faults, and is claimed under the usual rules" {
  play(() => {
    team = team_with_base(down: [27, 63, 65, 73])
    report_fault(team.bo, [27], :water_leak)
    take_claim(team.bo, [73])
    tab = planner_for(team.ana)
    ask(tab, 5, 60)
    expect_trip(tab, [27, 63, 65], legs: [4, 4, 2, 6], so_far: [5, 8, 13])
    expect tab.texts(css(".totals dd"))[2] == "Battery × 2, Water leak × 1"

    tab.click("Planner")
    for fault in Fault.all.filter(it => it is not :battery) { tab.click(fault.label) }
    ask(tab, 5, 60)
    expect_trip(tab, [63, 65], legs: [6, 2, 6], so_far: [3, 8])

    tab.click("Claim both")
    take_claim(team.bo, [65])
    wait(5s)
    tab.click("Claim")
    expect tab.is_visible("bo holds the claim on T65 (65).") and tank(team.ana, 63).status is :down
  })
}

test "going back to the planner keeps what was entered" {
  by_link = each(true, false)
  play(() => {
    tab = planner_for(team_with_base(down: [27, 65]).ana)
    press(tab, ["Radio link", "Battery", "Battery"])
    ask(tab, 2, 14)
    expect tab.address() == "/?trip=27-65"
    if by_link { tab.click("Planner") } else { tab.back() }
    expect entered(tab) == ("2", "14", Fault.all.filter(it => it is not :radio))
    expect tab.texts(css("#notices")).join("").is_blank()
  })
}

test "a proposal that comes after the person has left the planner doesn't take them back" {
  play(() => {
    tab = planner_for(team_with_base(down: [27]).ana)
    tab.set_network(:late_request(5s), only: "planner/propose")
    tab.click("Find the best outing")
    tab.set_network(:ok)
    tab.click("All repairs")
    wait(10s)
    expect tab.address() == "/"
  })
}

test "the planner needs a base, and then an observer can plan but not claim" {
  play(() => {
    team = working_team(tanks: 61, down: [27])
    expect planner_for(team.ana)
      .is_visible("The planner needs a base. A coordinator can set one under Layout.")
    set_base(team, 2, -3)
    kill()
    start([])

    tab = planner_for(team.observer)
    ask(tab, 4, 1)
    expect_trip(tab, [27], legs: [0, 0], so_far: [5])
    expect tab.count(css(".side-panel button.primary")) == 0
  })
}

test "a stop that restores nothing yet is on the route if the next one needs it" {
  play(() => {
    tab = planner_for(team_with_base(down: [15, 16, 55]).ana)
    ask(tab, 5, 60)
    expect_trip(tab, [15, 16, 55], legs: [1, 1, 4, 5], so_far: [0, 2, 9])
  })
}

test "with more than 60 tanks in reach, the proposal says that it may not be the best" {
  set_time_limit(2m)
  play(() => {
    (team, sites) = (new_team(), patch(6).keys())
    rows = List.filled_by(sites.size, i => "{i + 1},T{i + 1},{sites[i].column},{sites[i].row}")
    _ = team.coordinator.send(Server.layout.add_list("number,name,column,row\n{rows.join("\n")}"))
    report_working(team.ana, List.filled_by(sites.size, i => i + 1))
    report_fault(team.ana, List.filled_by(61, i => i + 1), :battery)
    set_base(team, 0, 0)

    tab = planner_for(team.ana)
    ask(tab, 2, 60)
    expect tab.count(css(".stops li")) == 2 and tab.has_text(css(".alert"), "may not be the best")

    // Once it's changed, it's no longer the planner's.
    tab.click(css(".stops li:first-child button"))
    expect tab.count(css(".alert")) == 0
  })
}
