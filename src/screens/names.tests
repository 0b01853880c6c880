// The forms that change a name, and the screens that then show it.
import calls { Seen }
import test_tabs { BrowserTab, css }
import server/scenarios { TestClient, anonymous, checkpoint, kill, start, wait }
import ../account { Me, UserName, mailed_code, signed_in }
import ../main { play }
import ../people { id_of, invited }
import ../reset
import ../team { Team, march, press, refusal, take_claim, tank, team_with_base }
import ../visits

with scenarios, test_tabs

// Cora is a second coordinator.
fn team_and_cora() -> (Team, TestClient) {
  (team_with_base(down: [27, 65]), invited("cora", :coordinator).0)
}

fn save_own_name(tab: BrowserTab, name: Str) {
  tab.type("Your name", name)
  tab.click("Save name")
}

fn name_at_top(tab: BrowserTab) -> Text { tab.texts(css(".account-name")).join("") }

const saved = "Your name has been saved."
const why_not = "Enter a name of up to 100 characters."

test "the first coordinator takes a name, which lasts through a restart" {
  play(() => {
    tab = signed_in("admin").open_tab("/")
    tab.click("Your account")
    expect tab.value("Your name") == "Coordinator" and not tab.is_visible(saved)
    save_own_name(tab, "Inés Ocampo")
    expect tab.is_visible(saved) and tab.value("Your name") == "Inés Ocampo"
    expect name_at_top(tab) == "Inés Ocampo"
    tab.click("People")
    expect tab.has_text(css(".list li"), "Inés Ocampo")

    kill()
    start([])
    tab.reload()
    expect name_at_top(tab) == "Inés Ocampo"
    everyone = signed_in("admin").send(Server.people.list())
    expect everyone.map(person => person.name) == ["Inés Ocampo"]
  })
}

test "an observer changes her name, and nothing else about her account" {
  play(() => {
    (team, cora) = team_and_cora()
    (office, tab) = (cora.open_tab("/people"), team.observer.open_tab("/account"))
    save_own_name(tab, "Olga Núñez")
    wait(5s)
    expect row_says(office, "olga", "Olga Núñez")
    for olga in [copy team.observer, signed_in("olga")] {
      expect olga.send(Server.account.me()) == Me { name: "Olga Núñez", role: :observer }
    }

    tab.type("Your name", "Olga")
    expect not tab.is_visible(saved)
    save_own_name(tab, "Olga Núñez")
    expect tab.is_visible(saved)
  })
}

test "a name that's blank or too long is refused with the reason, and stays in the form" {
  play(() => {
    (team, _) = team_and_cora()
    tab = team.ana.open_tab("/account")
    for typed in ["", "   ", "a".repeat(101)] {
      save_own_name(tab, typed)
      expect tab.texts(css(".field-error")) == [why_not] and not tab.is_visible(saved)
      expect tab.value("Your name") == typed and team.ana.send(Server.account.me()).name == "ana"
    }

    save_own_name(tab, "ñ".repeat(100))
    expect tab.is_visible(saved) and name_at_top(tab) == "ñ".repeat(100)
  })
}

test "two people who share a name keep their own routes and claims" {
  play(() => {
    (team, _) = team_and_cora()
    save_own_name(team.ana.open_tab("/account"), "bo")
    take_claim(team.ana, [27], march(1))
    take_claim(team.bo, [65], march(1))
    watching = team.observer.open_tab("/visits")
    expect watching.texts(css(".visits h3")) == ["bo, today", "bo, today"]
    expect watching.texts(css(".stops a")) == ["T27", "T65"]
    expect watching.texts(css(".stops .place")) == ["1", "1"]

    for (person, number) in [(copy team.ana, 65), (copy team.bo, 27)] {
      (seen, reason) =
        (Seen.of(tank(person, number)), "bo holds the claim on T{number} ({number}).")
      expect refusal(person, Server.visits.confirm(seen, "")) == reason
      expect refusal(person, Server.visits.release(seen)) == reason
      expect person.open_tab("/visits").count(css(".other-visits button")) == 0
    }
  })
}

test "what someone has typed is saved over a coordinator's change, with no warning" {
  play(() => {
    (team, cora) = team_and_cora()
    (tab, ana_id) = (team.ana.open_tab("/account"), id_of(cora, "ana"))
    tab.type("Your name", "Anita")
    cora.send(Server.people.rename(ana_id, "Ana Ruiz"))
    wait(5s)
    expect name_at_top(tab) == "Ana Ruiz" and tab.value("Your name") == "Anita"
    tab.click("Save name")
    expect tab.is_visible(saved) and name_at_top(tab) == "Anita"

    // With nothing typed, the form follows her name.
    cora.send(Server.people.rename(ana_id, "Ana R."))
    wait(5s)
    expect tab.value("Your name") == "Ana R."
  })
}

test "a save that's sent again doesn't undo a later change" {
  play(() => {
    (ana, ana_id) = invited("ana")
    tab = ana.open_tab("/account")
    tab.set_network(each(:lost_reply(1), :repeat(5s)))
    save_own_name(tab, "Anita")
    expect ana.send(Server.account.me()).name == "Anita"
    signed_in("admin").send(Server.people.rename(ana_id, "Ana Ruiz"))
    wait(45s)
    expect name_at_top(tab) == "Ana Ruiz" and tab.value("Your name") == "Ana Ruiz"
  })
}

// ## Under People

fn rename(office: BrowserTab, account: Str, name: Str) {
  office.click("Rename {account}@example.com")
  office.type("Name", name)
  office.click("Save name")
}

fn row_says(office: BrowserTab, account: Str, text: Str) -> Bool {
  office.has_text(css("li", showing: "{account}@example.com"), text)
}

test "a coordinator changes a name, which open pages then show on that person's claims" {
  play(() => {
    (team, cora) = team_and_cora()
    (office, own) = (cora.open_tab("/people"), team.ana.open_tab("/"))
    (board, plans) = (team.bo.open_tab("/"), team.bo.open_tab("/visits"))
    rename(office, "ana", "Ana Ruiz")
    wait(5s)
    expect row_says(office, "ana", "Ana Ruiz") and office.count(css("dialog")) == 0
    expect name_at_top(own) == "Ana Ruiz"

    take_claim(team.ana, [27], march(1))
    wait(5s)
    expect board.is_visible("Ana Ruiz, today")
    expect plans.texts(css(".visits h3")) == ["Ana Ruiz, today"]

    // She already holds the claim this time.
    table = team.bo.open_tab("/tanks")
    rename(office, "ana", "Anita")
    wait(5s)
    expect board.is_visible("Anita, today") and plans.texts(css(".visits h3")) == ["Anita, today"]
    expect table.has_text(css("tr", showing: "T27"), "Anita")
  })
}

test "a coordinator changes their own name, and that of someone who is disabled" {
  play(() => {
    ((_, bo_id), admin) = (invited("bo", :technician), signed_in("admin"))
    admin.send(Server.people.set_disabled(bo_id, true))
    office = admin.open_tab("/people")
    rename(office, "bo", "Bo Lind")
    expect row_says(office, "bo", "Bo Lind technician disabled")
    rename(office, "admin", "Inés")
    expect name_at_top(office) == "Inés" and row_says(office, "admin", "Inés coordinator")
  })
}

test "correcting an invitation's name sends no mail, and its link still works" {
  play(() => {
    (cora, since) = (team_and_cora().1, checkpoint())
    cora.send(Server.people.invite("Dnai", "dani@example.com", :technician))
    link = mailed_code("dani", since)
    wait(15m)  // A link isn't sent again any sooner.
    (office, correction) = (cora.open_tab("/people"), checkpoint())
    rename(office, "dani", "Dani")
    wait(1m)
    expect row_says(office, "dani", "Dani technician invited")
    expect correction.outgoing_calls("MAIL dani@example.com").is_empty()

    anonymous().send(Server.reset.set_password(link, "a-password"))
    expect signed_in("dani").send(Server.account.me()) == Me { name: "Dani", role: :technician }
  })
}

test "a coordinator's form keeps a refused name, and saves over a change with no warning" {
  play(() => {
    (ana, office) = (invited("ana").0, signed_in("admin").open_tab("/people"))
    office.click("Rename ana@example.com")
    expect office.value("Name") == "ana"
    for typed in ["", "   ", "a".repeat(101)] {
      office.type("Name", typed)
      office.click("Save name")
      expect office.texts(css(".field-error")) == [why_not] and office.value("Name") == typed
    }

    office.type("Name", "Ana Ruiz")
    ana.send(Server.account.rename("Anita"))
    wait(5s)
    office.click("Save name")
    expect ana.send(Server.account.me()).name == "Ana Ruiz"
  })
}

test "every screen still fits a phone when a name has 100 letters" {
  set_time_limit(3m)
  play(() => {
    (team, cora) = team_and_cora()
    team.ana.send(Server.account.rename(UserName.of("ñ".repeat(100)) else never))
    take_claim(team.ana, [27], march(1))
    (own, office) = (team.ana.open_tab("/account"), cora.open_tab("/people"))
    for tab in [copy own, copy office] {
      tab.resize(390, 800)
      expect not tab.overflows_horizontally(css("html"))
      for address in ["/", "/?tank=27", "/?trip=27", "/tanks", "/logbook", "/visits"] {
        tab.visit(address)
        expect not tab.overflows_horizontally(css("html"))
      }
    }

    office.click("Release")
    expect not office.overflows_horizontally(css("dialog"))
    office.click("Cancel")
    office.visit("/tanks")
    press(office, ["Select T27", "Remove T27", "Remove"])
    expect office.has_text(css("#notices"), "has claimed T27")
    expect not office.overflows_horizontally(css("#notices"))
  })
}
