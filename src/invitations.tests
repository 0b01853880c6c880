// An invitation ends when whoever last sent it is disabled, or stops being a coordinator.
import tasks
import test_tabs
import server/scenarios { TestClient, anonymous, checkpoint, kill, start, wait }
import ./account { mailed_code, signed_in }
import ./main { play }
import ./people { id_of, invited }
import ./reset
import ./roles { Role }
import ./team { refusal }

with scenarios

// Returns the code in the link that they're mailed.
fn invite(sender: TestClient, name: Str, role: Role = :coordinator) -> Text {
  since = checkpoint()
  sender.send(Server.people.invite(name, "{name}@example.com", role))
  mailed_code(name, since)
}

fn joins_by(code: Str) -> Bool {
  refusal(anonymous(), Server.reset.set_password(code, "a-password")) == ""
}

fn is_listed(staff: TestClient, name: Str) -> Bool {
  staff.send(Server.people.list()).any(person => person.email == "{name}@example.com")
}

fn expect_ended(staff: TestClient, name: Str, code: Str) {
  expect not is_listed(staff, name) and not joins_by(code)
  wait(15m)  // A link isn't sent again any sooner.
  since = checkpoint()
  anonymous().send(Server.reset.send_link("{name}@example.com"))
  wait(1m)
  expect since.outgoing_calls("MAIL {name}@example.com").is_empty()
}

fn restart() {
  kill()
  start([])
}

test "disabling a coordinator ends the invitations that they were the last to send, for good" {
  role = each(Role.technician, :coordinator)
  play(() => {
    ((cora, cora_id), (dan, _)) = (invited("cora", :coordinator), invited("dan", :coordinator))
    expect joins_by(invite(cora, "x", role))
    _ = invite(cora, "y", role)
    (dans_link, coras_link) = (invite(dan, "y", role), invite(cora, "z", role))

    dan.send(Server.people.set_disabled(cora_id, true))
    expect_ended(dan, "z", coras_link)
    expect signed_in("x").send(Server.account.me()).name == "x" and joins_by(dans_link)

    dan.send(Server.people.set_disabled(cora_id, false))
    restart()
    expect_ended(dan, "z", coras_link)
    fresh_link = invite(dan, "z", role)
    expect not joins_by(coras_link) and joins_by(fresh_link)
  })
}

test "making a coordinator a technician ends an invitation from before a restart" with test_tabs {
  play(() => {
    ((cora, _), (dan, _)) = (invited("cora", :coordinator), invited("dan", :coordinator))
    link = invite(cora, "z")
    restart()
    office = dan.open_tab("/people")
    expect office.is_visible("z@example.com")
    office.click("Make cora@example.com technician")
    expect not office.is_visible("z@example.com")
    office.click("Make cora@example.com coordinator")
    expect_ended(dan, "z", link)
  })
}

test "an invitation that races its sender's leaving isn't left behind" {
  play(() => {
    ((cora, cora_id), admin) = (invited("cora", :coordinator), signed_in("admin"))
    leaving =
      each(Server.people.set_role(cora_id, :technician), Server.people.set_disabled(cora_id, true))
    calls_made = [
      (cora, Server.people.invite("z", "z@example.com", :coordinator)),
      (copy admin, leaving),
    ]
    replies =
      simulate(only: [], () => tasks.map_index(2, i => calls_made[i].0.post_call(calls_made[i].1)))

    expect replies[0].status() is 200 | 401 | 403 and replies[1].status() == 200
    expect not is_listed(admin, "z")
  })
}

test "someone who joins as their sender is disabled is either in for good, or not at all" {
  play(() => {
    ((cora, cora_id), admin) = (invited("cora", :coordinator), signed_in("admin"))
    calls_made = [
      (anonymous(), Server.reset.set_password(invite(cora, "z"), "a-password")),
      (copy admin, Server.people.set_disabled(cora_id, true)),
    ]
    replies =
      simulate(only: [], () => tasks.map_index(2, i => calls_made[i].0.post_call(calls_made[i].1)))

    has_joined = replies[0].status() == 200
    signing_in = Server.account.sign_in("z@example.com", "a-password")
    expect replies[1].status() == 200 and is_listed(admin, "z") == has_joined
    expect (anonymous().post_call(signing_in).status() == 200) == has_joined
  })
}

// ## Any order of events, against a plain model that's written from NOTES.md

type Sender = cora | dan
type Guest = x | y | z

// A sender is restored after each change to their account, so that the run can go on.
type Step =
  | invite(Sender, Guest, Role)
  | join(Guest)
  | withdraw(Guest)
  | disable(Sender)
  | enable(Sender)
  | set_role(Sender, Role)
  | restart

// A shorter run would seldom send an invitation twice.
type Steps = List<Step> where 20 <= it.size <= 30

type Standing = waiting(sender: Sender, link: Text) | joined

fn end_those_of(edit guests: Map<Guest, Standing>, leaver: Sender) {
  guests.retain((_, standing) => standing is not :waiting(sender, _) or sender != leaver)
}

test "an invitation works until it's replaced or withdrawn, or its last sender leaves" (
  steps: Steps,
) {
  set_time_limit(5m)
  play(() => {
    admin = signed_in("admin")
    var senders = Sender.all.map(sender => invited(sender.name, :coordinator))
    var guests = Map<Guest, Standing>(), links = List<Text>()
    for step in steps {
      match step {
        :invite(sender, guest, role) => if guests.get(guest) is not some(:joined) {
          link = invite(senders[Int(sender)].0, guest.name, role)
          links.push(link)
          guests[guest] = :waiting(sender, link)
        }
        :join(guest) => if guests.get(guest) is some(:waiting(_, link)) {
          expect joins_by(link)
          guests[guest] = :joined
        }
        :withdraw(guest) => if guests.get(guest) is some(:waiting(_, _)) {
          admin.send(Server.people.withdraw(id_of(admin, guest.name)))
          _ = guests.swap_remove(guest)
        }
        :disable(sender) => {
          for is_disabled in [true, false] {
            admin.send(Server.people.set_disabled(senders[Int(sender)].1, is_disabled))
          }

          senders[Int(sender)].0 = signed_in(sender.name)
          end_those_of(edit guests, sender)
        }
        :enable(sender) => admin.send(Server.people.set_disabled(senders[Int(sender)].1, false))
        :set_role(sender, role) => {
          for next in [role, :coordinator] {
            admin.send(Server.people.set_role(senders[Int(sender)].1, next))
          }

          if role is not :coordinator { end_those_of(edit guests, sender) }
        }
        :restart => restart()
      }

      for guest in Guest.all { expect is_listed(admin, guest.name) == guests.has(guest) }
    }

    for link in links {
      expect joins_by(link) == guests.any((_, it) => it is :waiting(_, latest) and latest == link)
    }
  })
}
