// What `State.rules` asks of names and invitations.
import server/members { Members }
import ../account
import ../roles { Role }
import ../state { State }

// ## Names

// Whether the entries that this person had already made still show the same name.
pub fn keeps_author(before: State, after: State, user_id: Str) -> Bool {
  before.logbook.all_with_key(it => it.author, user_id).keys().all(entry_id => {
    account.name_at(after, user_id, entry_id) == account.name_at(before, user_id, entry_id)
  })
}

// This person now has that name. No other name has changed, and nor has any tank, claim, entry or
// invitation, or the base.
pub spec fn only_renamed(before: State, after: State, user_id: Text, name: Text) -> Bool {
  after.names.row(user_id) == name
    and (every other: Text {
      other == user_id or after.names.row(other) == before.names.row(other)
    })
    and identical(after, State { ..before, names: after.names, former_names: after.former_names })
}

// ## Invitations

// Whether they have an invitation that they haven't accepted.
pub fn is_invited(user_id: Str, accounts: Members) -> Bool {
  accounts.get(user_id)?.invited == true
}

pub fn can_invite(user_id: Str, accounts: Members) -> Bool {
  member = accounts.get(user_id) else return false
  member.role >= Role.coordinator.rank() and not member.disabled
}
