// Changing a name, by asking the server directly. screens/names.tests has the forms.
import calls { Seen }
import tasks
import server/scenarios { TestClient, anonymous, kill, start }
import ./account { UserName, signed_in }
import ./logbook
import ./main { play }
import ./people { Person, id_of, invited }
import ./reports
import ./team { as_seen, march, new_team, refusal, report_fault, take_claim, tank, working_team }
import ./visits

with scenarios

fn own_name(person: TestClient) -> Text { person.send(Server.account.me()).name }

fn listed(staff: TestClient, id: Str) -> Person {
  staff.send(Server.people.list()).first_where(it => it.id == id) else panic("not listed")
}

test "only Bo or a coordinator changes Bo's name, and he can't once he's disabled" {
  play(() => {
    (team, (cora, _)) = (new_team(), invited("cora", :coordinator))
    (bo_id, everyone) = (id_of(cora, "bo"), cora.send(Server.people.list()))
    renaming = Server.people.rename(bo_id, "Bob")
    expect team.ana.send(renaming) fails e and e.kind is :forbidden
    expect team.observer.send(renaming) fails e and e.kind is :forbidden
    expect anonymous().send(renaming) fails e and e.kind is :signed_out
    expect anonymous().send(Server.account.rename("Bob")) fails e and e.kind is :signed_out
    expect cora.send(Server.people.list()) == everyone

    cora.send(Server.people.set_disabled(bo_id, true))
    expect team.bo.send(Server.account.rename("Bob")) fails e and e.kind is :signed_out
    was = listed(cora, bo_id)
    expect was.name == "bo" and was.is_disabled
    cora.send(Server.people.rename(bo_id, "Bo Lind"))
    expect listed(cora, bo_id) == Person { ..was, name: "Bo Lind" }
  })
}

test "any name that's neither blank nor too long is saved as it was typed" {
  play(() => {
    ((ana, ana_id), admin) = (invited("ana"), signed_in("admin"))
    for name in ["x", " Ana ", "Coordinator", "<b>\"A\"</b>\t\\", "🔭".repeat(100)] {
      ana.send(Server.account.rename(UserName.of(name) else never))
      expect own_name(ana) == name
    }

    for name in ["", "   ", "\u{a0}", "a".repeat(101)] {
      own = ana.post("/_calls/account/rename", "\{\"name\":\"{name}\"}")
      other = admin.post("/_calls/people/rename", "\{\"id\":\"{ana_id}\",\"name\":\"{name}\"}")
      for reply in [own, other] {
        expect reply.status() == 400 and reply.contains("Enter a name of up to 100 characters.")
      }
    }

    expect own_name(ana) == "🔭".repeat(100)
  })
}

test "correcting an invitation's name doesn't make the corrector its sender" {
  play(() => {
    ((cora, cora_id), admin) = (invited("cora", :coordinator), signed_in("admin"))
    cora.send(Server.people.invite("Dnai", "dani@example.com", :technician))
    dani_id = id_of(admin, "dani")
    admin.send(Server.people.rename(dani_id, "Dani"))
    admin.send(Server.people.set_disabled(cora_id, true))
    expect refusal(admin, Server.people.rename(dani_id, "Daniela"))
      == "That person is no longer on the team."
  })
}

test "three changes to one name race, and none is refused" {
  play(() => {
    ((ana, ana_id), (cora, _)) = (invited("ana"), invited("cora", :coordinator))
    calls_made = [
      (copy ana, Server.account.rename("Anita")),
      (copy cora, Server.people.rename(ana_id, "Ana Ruiz")),
      (signed_in("admin"), Server.people.rename(ana_id, "Ana R.")),
    ]
    replies =
      simulate(only: [], () => tasks.map_index(3, i => calls_made[i].0.post_call(calls_made[i].1)))

    expect replies.all(reply => reply.status() == 200)
    expect own_name(ana) is "Anita" | "Ana Ruiz" | "Ana R."
  })
}

// ## The logbook

type Technician = ana | bo
type Name = ana | bo | cy
type Step = report(Technician) | rename(Technician, Name) | be_renamed(Technician, Name) | crash

// With the entries that the scene starts with, the logbook still fits on one page.
type Steps = List<Step> where 10 <= it.size <= 20

test "every entry keeps the name that its author had then" (steps: Steps) {
  set_time_limit(5m)
  play(() => {
    team = working_team(tanks: 7, down: [55])
    clients = [team.ana, team.bo]
    var names: List<Text> = ["ana", "bo"], authors = logbook_authors(team.observer)
    for step in steps {
      match step {
        :report(who) => {
          report_fault(clients[Int(who)], [55], :battery)
          authors.insert(0, names[Int(who)])
        }
        :rename(who, name) => {
          clients[Int(who)].send(Server.account.rename(name.name))
          names[Int(who)] = name.name
        }
        :be_renamed(who, name) => {
          team.coordinator.send(Server.people.rename(id_of(team.coordinator, who.name), name.name))
          names[Int(who)] = name.name
        }
        :crash => {
          kill()
          start([])
        }
      }

      expect clients.map(own_name) == names and logbook_authors(team.observer) == authors
    }
  })
}

fn logbook_authors(person: TestClient) -> List<Text> {
  person.send(Server.logbook.page(none)).entries.map(entry => entry.author)
}

test "someone who takes another's name doesn't make their earlier entries look like the other's" {
  play(() => {
    team = working_team(tanks: 7, down: [55])
    for name in ["Anita", "bo"] { team.ana.send(Server.account.rename(name)) }
    report_fault(team.ana, [55], :battery)
    team.ana.send(Server.account.rename("Ana Ruiz"))
    report_fault(team.ana, [55], :battery)

    history = team.bo.send(Server.logbook.of_tank(55))
    expect history.map(entry => entry.author) == ["Ana Ruiz", "bo", "ana", "ana", "Coordinator"]
    expect history.all(entry => team.bo.send(Server.logbook.open(entry.id)).entry == entry)
  })
}

// ## Claims

test "a decision about a claimed tank isn't refused for its holder's new name" {
  play(() => {
    team = working_team(tanks: 7, down: [55])
    take_claim(team.ana, [55])
    (own, others) = (Seen.of(tank(team.ana, 55)), Seen.of(tank(team.coordinator, 55)))
    as_list = as_seen(team.bo, [55])
    team.ana.send(Server.account.rename("Anita"))
    (person, call) = each(
      (copy team.ana, Server.visits.confirm(own, "")),
      (copy team.ana, Server.visits.reschedule(own, march(3))),
      (copy team.ana, Server.visits.release(own)),
      (copy team.coordinator, Server.visits.release(others)),
      (copy team.bo, Server.reports.down(as_list, :radio, "")),
    )
    expect refusal(person, call) == ""
  })
}

test "a confirmation races its holder's new name, and both are saved" {
  play(() => {
    team = working_team(tanks: 7, down: [55])
    take_claim(team.ana, [55])
    calls_made = [
      (copy team.ana, Server.visits.confirm(Seen.of(tank(team.ana, 55)), "")),
      (copy team.coordinator, Server.people.rename(id_of(team.coordinator, "ana"), "Anita")),
    ]
    replies =
      simulate(only: [], () => tasks.map_index(2, i => calls_made[i].0.post_call(calls_made[i].1)))

    expect replies.all(reply => reply.status() == 200)
    expect tank(team.bo, 55).status is :working and own_name(team.ana) == "Anita"
  })
}
