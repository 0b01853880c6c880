// Every button that decides something about a tank, when that tank has changed. A screen follows
// other people's changes, so the server can't tell whether one has been read, and each button has
// to notice that for itself.
import test_tabs { css }
import server/scenarios { TestClient, wait }
import ../../../share/shown_tank { Action }
import ../../account
import ../../logbook
import ../../main { play }
import ../../team { press, report_fault, take_claim, working_team }

with scenarios, test_tabs

// Tank 55 is down, and 56 leaks. `presses` are the ones that make the decision, of which the last
// sends it.
data Decision {
  address: Text,
  is_claimed: Bool = false,
  chooses: List<Text> = [],
  presses: List<Text>,
}

// An action that's added won't compile until it's listed here.
fn decisions_for(action: Action) -> List<Decision> {
  match action {
    :report_working => [
      in_panel(["Report working"]),
      in_table(["Report 1 working"]),
      Decision {
        address: "/tanks",
        chooses: ["Select T55", "Select T56"],
        presses: ["Report 2 working", "Battery (1 tank)", "Report working"],
      },
    ]
    :report_down => [
      in_panel(["Edit fault", "Save report"]),
      in_table(["Report 1 down", "Save report"]),
    ]
    :take_claim => [
      in_panel(["Claim this repair", "Claim"]),
      Decision { address: "/?trip=55-56", presses: ["Claim both", "Claim"] },
    ]
    :reschedule => on_a_claim(["Change day", "Save day"])
    :confirm => on_a_claim(["Confirm repair", "Yes, it's working"])
    :release => on_a_claim(["Release", "Release claim"])
  }
}

fn in_panel(presses: [Text]) -> Decision { Decision { address: "/?tank=55", presses } }

fn in_table(presses: [Text]) -> Decision {
  Decision { address: "/tanks", chooses: ["Select T55"], presses }
}

fn on_a_claim(presses: [Text]) -> List<Decision> {
  [
    Decision { address: "/?tank=55", is_claimed: true, presses },
    Decision { address: "/visits", is_claimed: true, presses },
  ]
}

fn all_decisions() -> List<Decision> {
  removal: List<Text> = ["Remove T55", "Remove"]
  on_the_map = Decision { address: "/layout", chooses: ["T55 (55), down"], presses: removal }
  Action.all.flat_map(decisions_for) + [in_table(removal), on_the_map]
}

fn entry_count(person: TestClient) -> Int { person.send(Server.logbook.of_tank(55)).size }

test "a change that the screen has drawn stops a decision once, whenever it came" {
  set_time_limit(5m)
  decision = all_decisions()[each(0..all_decisions().size)]
  changed_before = each(0..decision.presses.size)
  play(() => {
    team = working_team(tanks: 7, down: [55])
    report_fault(team.bo, [56], :water_leak)
    if decision.is_claimed { take_claim(team.coordinator, [55]) }
    tab = team.coordinator.open_tab(decision.address)
    press(tab, decision.chooses)

    entries = entry_count(team.bo)
    for at, label in decision.presses {
      if at == changed_before {
        report_fault(team.bo, [55], :battery)
        wait(5s)
      }

      tab.click(label)
    }

    expect entry_count(team.bo) == entries + 1

    // A form stays open, but a question has to be asked again.
    from = if tab.count(css("dialog form")) > 0 { decision.presses.size - 1 } else { 0 }
    press(tab, decision.presses[from..])
    expect entry_count(team.bo) == entries + 2
  })
}

test "a holder's new name stops no decision, whenever it came" {
  set_time_limit(5m)
  decisions = [Action.report_down, :reschedule, :confirm, :release].flat_map(decisions_for)
  decision = decisions[each(0..decisions.size)]
  renamed_before = each(0..decision.presses.size)
  play(() => {
    team = working_team(tanks: 7, down: [55])
    take_claim(team.coordinator, [55])
    tab = team.coordinator.open_tab(decision.address)
    press(tab, decision.chooses)

    entries = entry_count(team.bo)
    for at, label in decision.presses {
      if at == renamed_before {
        team.coordinator.send(Server.account.rename("Inés"))
        wait(5s)
        expect tab.has_text(css(".account-name"), "Inés")
      }

      tab.click(label)
    }

    expect entry_count(team.bo) == entries + 1
  })
}
