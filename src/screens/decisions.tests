// A screen follows other people's changes, so the server can't tell whether one has been read. Each
// button that decides something about a tank has to notice that for itself.
import calls { Seen }
import test_tabs { css }
import server/scenarios { TestClient, wait }
import ../access { Action }
import ../account
import ../layout
import ../logbook
import ../main { play }
import ../reports
import ../team {
  press, release, remove_tanks, report_fault, report_working, take_claim, tank, working_team,
}
import ../visits

with scenarios, test_tabs

// Tank 55 is down, and 56 leaks. `presses` are the ones that make the decision, of which the last
// sends it.
data Decision {
  address: Text,
  is_claimed: Bool = false,
  chooses: List<Text> = [],
  presses: List<Text>,
}

// An action that's added won't compile until it's listed here.
fn decisions_for(action: Action) -> List<Decision> {
  match action {
    :report_working => [
      in_panel(["Report working"]),
      in_table(["Report 1 working"]),
      Decision {
        address: "/tanks",
        chooses: ["Select T55", "Select T56"],
        presses: ["Report 2 working", "Battery (1 tank)", "Report working"],
      },
    ]
    :report_down => [
      in_panel(["Edit fault", "Save report"]),
      in_table(["Report 1 down", "Save report"]),
    ]
    :take_claim => [
      in_panel(["Claim this repair", "Claim"]),
      Decision { address: "/?trip=55-56", presses: ["Claim both", "Claim"] },
    ]
    :reschedule => on_a_claim(["Change day", "Save day"])
    :confirm => on_a_claim(["Confirm repair", "Yes, it's working"])
    :release => on_a_claim(["Release", "Release claim"])
  }
}

fn in_panel(presses: [Text]) -> Decision { Decision { address: "/?tank=55", presses } }

fn in_table(presses: [Text]) -> Decision {
  Decision { address: "/tanks", chooses: ["Select T55"], presses }
}

fn on_a_claim(presses: [Text]) -> List<Decision> {
  [
    Decision { address: "/?tank=55", is_claimed: true, presses },
    Decision { address: "/visits", is_claimed: true, presses },
  ]
}

fn all_decisions() -> List<Decision> {
  removal: List<Text> = ["Remove T55", "Remove"]
  on_the_map = Decision { address: "/layout", chooses: ["T55 (55), down"], presses: removal }
  Action.all.flat_map(decisions_for) + [in_table(removal), on_the_map]
}

fn entry_count(person: TestClient) -> Int { person.send(Server.logbook.of_tank(55)).size }

test "a change that the screen has drawn stops a decision once, whenever it came" {
  set_time_limit(5m)
  decision = all_decisions()[each(0..all_decisions().size)]
  changed_before = each(0..decision.presses.size)
  play(() => {
    team = working_team(tanks: 7, down: [55])
    report_fault(team.bo, [56], :water_leak)
    if decision.is_claimed { take_claim(team.coordinator, [55]) }
    tab = team.coordinator.open_tab(decision.address)
    press(tab, decision.chooses)

    entries = entry_count(team.bo)
    for at, label in decision.presses {
      if at == changed_before {
        report_fault(team.bo, [55], :battery)
        wait(5s)
      }

      tab.click(label)
    }

    expect entry_count(team.bo) == entries + 1

    // A form stays open, but a question has to be asked again.
    from = if tab.count(css("dialog form")) > 0 { decision.presses.size - 1 } else { 0 }
    press(tab, decision.presses[from..])
    expect entry_count(team.bo) == entries + 2
  })
}

test "a holder's new name stops no decision, whenever it came" {
  set_time_limit(5m)
  decisions = [Action.report_down, :reschedule, :confirm, :release].flat_map(decisions_for)
  decision = decisions[each(0..decisions.size)]
  renamed_before = each(0..decision.presses.size)
  play(() => {
    team = working_team(tanks: 7, down: [55])
    take_claim(team.coordinator, [55])
    tab = team.coordinator.open_tab(decision.address)
    press(tab, decision.chooses)

    entries = entry_count(team.bo)
    for at, label in decision.presses {
      if at == renamed_before {
        team.coordinator.send(Server.account.rename("Inés"))
        wait(5s)
        expect tab.has_text(css(".account-name"), "Inés")
      }

      tab.click(label)
    }

    expect entry_count(team.bo) == entries + 1
  })
}

test "removing a claimed tank is refused for its claim, and not for its holder's new name" {
  play(() => {
    team = working_team(tanks: 7, down: [55])
    take_claim(team.ana, [55])
    tab = team.coordinator.open_tab("/tanks")
    tab.click("Select T55")
    team.ana.send(Server.account.rename("Anita"))
    wait(5s)
    press(tab, ["Remove T55", "Remove"])
    expect tab.has_text(css("body"), "Anita has claimed T55.")
  })
}

test "a fault that was reported before someone claimed it doesn't stop their confirmation" {
  play(() => {
    team = working_team(tanks: 7)
    tab = team.ana.open_tab("/?tank=55")
    report_fault(team.bo, [55], :battery)
    wait(5s)
    press(tab, ["Claim this repair", "Claim", "Confirm repair", "Yes, it's working"])

    expect tank(team.bo, 55).status is :working
  })
}

test "a tank that goes down while its panel is open is reported working with one press" {
  play(() => {
    team = working_team(tanks: 7)
    tab = team.ana.open_tab("/?tank=55")
    report_fault(team.bo, [55], :battery)
    wait(5s)
    tab.click("Report working")
    expect tank(team.bo, 55).status is :working
  })
}

test "a panel's report is stopped by a change, even if its button went away and came back" {
  play(() => {
    team = working_team(tanks: 7, down: [55])
    tab = team.ana.open_tab("/?tank=55")
    report_working(team.bo, [55])
    wait(5s)
    report_fault(team.bo, [55], :battery)
    wait(5s)
    tab.click("Report working")
    expect tank(team.bo, 55).status is :down and tab.has_text(css("body"), "T55 (55) has changed")
  })
}

test "a note on ticked tanks stays in its form if one of them is removed meanwhile" {
  play(() => {
    team = working_team(tanks: 7)
    tab = team.ana.open_tab("/tanks")
    press(tab, ["Select T55", "Select T56", "Report 2 down"])
    tab.type("Note for whoever goes", "Hail")
    remove_tanks(team.coordinator, [56])
    wait(5s)
    expect tab.value("Note for whoever goes") == "Hail" and tab.is_visible("Report 1 down")
    tab.click("Save report")
    expect tab.is_visible("There's no tank 56 in the array.")
    tab.click("Save report")
    expect tank(team.bo, 55).note == "Hail"
  })
}

test "what was typed about a repair can still be read if its claim is released meanwhile" {
  play(() => {
    team = working_team(tanks: 7, down: [55])
    take_claim(team.ana, [55])
    tab = team.ana.open_tab(each("/?tank=55", "/visits"))
    tab.click("Confirm repair")
    tab.type("What you did", "New battery")
    release(team.coordinator, 55)
    wait(5s)
    expect tab.has_text(css("body"), "New battery")
  })
}
