// The forms that change a name, and the screens that then show it.
import calls { Seen }
import test_tabs { BrowserTab, css }
import server/scenarios { TestClient, kill, start, wait }
import ../account { Me, signed_in }
import ../main { play }
import ../people { id_of, invited }
import ../team { Team, march, refusal, take_claim, tank, team_with_base }
import ../visits

with scenarios, test_tabs

// Cora is a second coordinator.
fn team_and_cora() -> (Team, TestClient) {
  (team_with_base(down: [27, 65]), invited("cora", :coordinator).0)
}

fn save_own_name(tab: BrowserTab, name: Str) {
  tab.type("Your name", name)
  tab.click("Save name")
}

fn name_at_top(tab: BrowserTab) -> Text { tab.texts(css(".account-name")).join("") }

const saved = "Your name has been saved."
const why_not = "Enter a name of up to 100 characters."

test "the first coordinator takes a name, which lasts through a restart" {
  play(() => {
    tab = signed_in("admin").open_tab("/")
    tab.click("Your account")
    expect tab.value("Your name") == "Coordinator" and not tab.is_visible(saved)
    save_own_name(tab, "Inés Ocampo")
    expect tab.is_visible(saved) and tab.value("Your name") == "Inés Ocampo"
    expect name_at_top(tab) == "Inés Ocampo"
    tab.click("People")
    expect tab.has_text(css(".list li"), "Inés Ocampo")

    kill()
    start([])
    tab.reload()
    expect name_at_top(tab) == "Inés Ocampo"
    everyone = signed_in("admin").send(Server.people.list())
    expect everyone.map(person => person.name) == ["Inés Ocampo"]
  })
}

test "an observer changes her name, and nothing else about her account" {
  play(() => {
    (team, cora) = team_and_cora()
    (office, tab) = (cora.open_tab("/people"), team.observer.open_tab("/account"))
    save_own_name(tab, "Olga Núñez")
    wait(5s)
    expect office.has_text(css("li", showing: "olga@example.com"), "Olga Núñez")
    for olga in [copy team.observer, signed_in("olga")] {
      expect olga.send(Server.account.me()) == Me { name: "Olga Núñez", role: :observer }
    }

    tab.type("Your name", "Olga")
    expect not tab.is_visible(saved)
    save_own_name(tab, "Olga Núñez")
    expect tab.is_visible(saved)
  })
}

test "a name that's blank or too long is refused with the reason, and stays in the form" {
  play(() => {
    (team, _) = team_and_cora()
    tab = team.ana.open_tab("/account")
    for typed in ["", "   ", "a".repeat(101)] {
      save_own_name(tab, typed)
      expect tab.texts(css(".field-error")) == [why_not] and not tab.is_visible(saved)
      expect tab.value("Your name") == typed and team.ana.send(Server.account.me()).name == "ana"
    }

    save_own_name(tab, "ñ".repeat(100))
    expect tab.is_visible(saved) and name_at_top(tab) == "ñ".repeat(100)
  })
}

test "two people who share a name keep their own routes and claims" {
  play(() => {
    (team, _) = team_and_cora()
    save_own_name(team.ana.open_tab("/account"), "bo")
    take_claim(team.ana, [27], march(1))
    take_claim(team.bo, [65], march(1))
    watching = team.observer.open_tab("/visits")
    expect watching.texts(css(".visits h3")) == ["bo, today", "bo, today"]
    expect watching.texts(css(".stops a")) == ["T27", "T65"]
    expect watching.texts(css(".stops .place")) == ["1", "1"]

    for (person, number) in [(copy team.ana, 65), (copy team.bo, 27)] {
      (seen, reason) =
        (Seen.of(tank(person, number)), "bo holds the claim on T{number} ({number}).")
      expect refusal(person, Server.visits.confirm(seen, "")) == reason
      expect refusal(person, Server.visits.release(seen)) == reason
      expect person.open_tab("/visits").count(css(".other-visits button")) == 0
    }
  })
}

test "what someone has typed is saved over a coordinator's change, with no warning" {
  play(() => {
    (team, cora) = team_and_cora()
    (tab, ana_id) = (team.ana.open_tab("/account"), id_of(cora, "ana"))
    tab.type("Your name", "Anita")
    cora.send(Server.people.rename(ana_id, "Ana Ruiz"))
    wait(5s)
    expect name_at_top(tab) == "Ana Ruiz" and tab.value("Your name") == "Anita"
    tab.click("Save name")
    expect tab.is_visible(saved) and name_at_top(tab) == "Anita"

    // With nothing typed, the form follows her name.
    cora.send(Server.people.rename(ana_id, "Ana R."))
    wait(5s)
    expect tab.value("Your name") == "Ana R."
  })
}

test "a save that's sent again doesn't undo a later change" {
  play(() => {
    (ana, ana_id) = invited("ana")
    tab = ana.open_tab("/account")
    tab.set_network(each(:lost_reply(1), :repeat(5s)))
    save_own_name(tab, "Anita")
    expect ana.send(Server.account.me()).name == "Anita"
    signed_in("admin").send(Server.people.rename(ana_id, "Ana Ruiz"))
    wait(45s)
    expect name_at_top(tab) == "Ana Ruiz" and tab.value("Your name") == "Ana Ruiz"
  })
}
