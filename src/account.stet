// Signing in, and a user's own account. People only join by an invitation, in people.stet.
import calls
import server/backend { Password, Session, User }
import ./roles { Role }
import ./rules/people_rules
import ./state { database, State }

pub type UserName = state.UserName

pub fn name_of(db: State, user_id: Str) -> Text { db.names.get(user_id) else "" }

// The name that someone had when they made an entry in the logbook.
pub fn name_at(db: State, user_id: Str, entry_id: Str) -> Text {
  for row in db.former_names.all().under(user_id).from((user_id, entry_id)) { return row.value() }
  name_of(db, user_id)
}

// Nothing in the logbook is ever changed, so the entries that they've made keep the old name.
pub fn set_name(edit db: State, user_id: Str, name: UserName) {
  former = db.names.get(user_id) else fail calls.not_found("That person is no longer on the team.")
  if name == former { return }

  for entry_id in db.logbook.all_with_key(it => it.author, user_id).reversed().limit(1).keys() {
    // If they've made no entry since their last change, none has the name that's being replaced.
    key = (user_id, entry_id)
    if not db.former_names.has(key) { db.former_names.insert(key, former) }
  }

  db.names.put(user_id, name)
}

pub data Me { name: Text, role: Role }

export query me(user: User, db: State) -> Me {
  Me { name: name_of(db, user.id), role: roles.with_rank(user.role) }
}

// Of two changes to a name the later stands, so this takes no Edit.
export mutation rename(user: User, edit db: State, name: UserName) {
  claim succeeds == ((old db).names.row(user.id) is not none)
  claim if succeeds { people_rules.only_renamed(old db, db, user.id, name) }

  set_name(edit db, user.id, name)
}

// The page never calls this. It only tells a stranger who tries to join why they can't. It keeps
// its parameters, or they'd be told that a field is unknown instead.
export mutation join(name: UserName, email: Text, password: Password, code: Text?) by anyone {
  _ = (name, email, password, code)
  fail calls.forbidden("You need an invitation to join.")
}

export mutation sign_in(edit session: Session, email: Text, password: Password) by anyone {
  safe to repeat

  backend.sign_in(edit session, email, password, database)
}

export mutation change_password(
  edit session: Session,
  user: User,
  old_password: Password,
  new_password: Password,
) {
  backend.change_password(edit session, user, old_password, new_password, database, (_, _) => {})
}
