// What coordinators do to other people's accounts, including each other's. Nobody can change their
// own role or disable themselves, so a coordinator is always left.
//
// Nothing here sets a password or an address, since whoever can do that can sign in as anyone.
// People choose their own passwords, by a link that's mailed to them.
import server/backend { After, Staff, Tx }
import server/members
import server/password_reset
import ./account { UserName }
import ./account_mail
import ./roles { Role }
import ./rules/people_rules
import ./rules/tank_rules
import ./state { database, State }
import ./visits

// If the role went to whoever joined first, a stranger could take over a new server. If no
// coordinator can sign in, a new ADMIN_EMAIL adds another, who can then disable the old ones.
pub fn add_first_coordinator() {
  members.add_admin_from_env_with(
    "ADMIN_EMAIL",
    "ADMIN_PASSWORD",
    database,
    Role.coordinator.rank(),
    (draft, admin) => { draft.state.names.insert(admin.id, "Coordinator") },
  )
}

pub data Person {
  key id: Text,
  name: Text,
  email: Text,
  role: Role,
  is_invited: Bool,
  is_disabled: Bool,
  may_change: Bool,
}

export query list(staff: Staff) -> List<Person> {
  database.members().list().items.map(member => Person {
    id: member.id,
    name: account.name_of(database.state(), member.id),
    email: member.name,
    role: roles.with_rank(member.role),
    is_invited: member.invited,
    is_disabled: member.disabled,
    may_change: member.id != staff.id,
  })
}

// Adds a member, and mails them a link. Until they've used it, inviting them again sends a new one.
// Checking the mail settings needs a port, which a transaction can't use. So this returns `After`,
// and Invitation's `save` is the transaction.
export mutation invite(_: Staff, name: UserName, email: Text, role: Role) -> After<Invitation, ()> {
  account_mail.check_can_send()
  After(Invitation { name, email, role })
}

data Invitation { name: UserName, email: Text, role: Role }

Invitation is backend.Change {
  fn save(self, staff: Staff, edit db: State, edit tx: Tx) {
    member = password_reset.invite(edit tx, @email, members.as_staff(staff), database)
    members.set_role(edit tx, member.id, @role.rank(), members.as_staff(staff), database)
    db.names.put(member.id, @name)
    db.inviters.put(member.id, tx.user_id)
  }
}

// This is for anyone who is listed, even if they're disabled or only invited.
export mutation rename(_: Staff, edit db: State, id: Text, name: UserName) {
  claim succeeds == ((old db).names.row(id) is not none)
  claim if succeeds { people_rules.only_renamed(old db, db, id, name) }

  account.set_name(edit db, id, name)
}

export mutation withdraw(staff: Staff, edit db: State, edit tx: Tx, id: Text) {
  end_invitation(staff, edit db, edit tx, id)
}

// Removes someone who hasn't accepted, which ends their link and frees their address.
fn end_invitation(staff: Staff, edit db: State, edit tx: Tx, id: Str) {
  members.withdraw_invitation(edit tx, id, members.as_staff(staff), database)
  db.names.remove(id)
  db.inviters.remove(id)
}

// A coordinator who leaves could otherwise come back by inviting a second address of their own.
fn end_invitations_from(staff: Staff, edit db: State, edit tx: Tx, leaver_id: Str) {
  for (id, inviter_id) in db.inviters.all().to_list() {
    if inviter_id != leaver_id { continue }
    if people_rules.is_invited(id, tx.members) {
      end_invitation(staff, edit db, edit tx, id)
    } else {
      db.inviters.remove(id)
    }
  }
}

export mutation set_role(staff: Staff, edit db: State, edit tx: Tx, id: Text, role: Role) {
  claim if succeeds and role is :observer { tank_rules.holds_nothing(db, id) }

  members.set_role(edit tx, id, role.rank(), members.as_staff(staff), database)
  if role is not :coordinator { end_invitations_from(staff, edit db, edit tx, id) }
  if role is :observer { visits.release_all(edit db, edit tx, id) }
}

// For someone who has left. They're signed out and can't sign in, their claims are freed, and their
// invitations end.
export mutation set_disabled(
  staff: Staff,
  edit db: State,
  edit tx: Tx,
  id: Text,
  is_disabled: Bool,
) {
  claim if succeeds and is_disabled { tank_rules.holds_nothing(db, id) }

  if is_disabled {
    members.disable(edit tx, id, members.as_staff(staff), database)
    end_invitations_from(staff, edit db, edit tx, id)
    visits.release_all(edit db, edit tx, id)
  } else {
    members.enable(edit tx, id, members.as_staff(staff), database)
  }
}
