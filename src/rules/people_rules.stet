// The rules about names and invitations, which `State.rules` checks at every save.
import server/members { Members }
import server/saved_state { Tx }
import ../account
import ../roles { Role }
import ../state { State }

// ## Names

pub fn check_names(before: State, after: State, edit tx: Tx) {
  is_coordinator = tx.role >= Role.coordinator.rank()
  is_own = after.names.all_changes(before.names, (id, _, _) => id == tx.user_id)
  kept_names =
    tx.keeps_rule("only a coordinator sets someone else's name", is_own or is_coordinator)
  proved require kept_names

  tx.guard_rule("an entry keeps the name that its author had then", leaves_authors(before, after))
}

fn leaves_authors(before: State, after: State) -> Bool {
  after.names.all_changes(before.names, (id, _, _) => leaves_author(before, after, id))
    and after.former_names.all_changes(before.former_names, (key, _, _) => {
      leaves_author(before, after, key.0)
    })
}

// Whether the entries that this person had already made still show the same name.
fn leaves_author(before: State, after: State, user_id: Str) -> Bool {
  before.logbook.all_with_key(it => it.author, user_id).keys().all(entry_id => {
    account.name_at(after, user_id, entry_id) == account.name_at(before, user_id, entry_id)
  })
}

// This person now has that name. No other name has changed, and nor has any tank, claim, entry or
// invitation, or the base.
pub spec fn only_renamed(before: State, after: State, user_id: Text, name: Text) -> Bool {
  after.names.row(user_id) == name
    and (every other: Text {
      other == user_id or after.names.row(other) == before.names.row(other)
    })
    and identical(after, State { ..before, names: after.names, former_names: after.former_names })
}

// ## Invitations

pub fn check_invitations(before: State, after: State, edit tx: Tx) {
  is_traced = after.inviters.all_changes(before.inviters, (id, _, inviter_id) => {
    if inviter_id is some(sender) { sender == tx.user_id } else { not is_invited(id, tx.members) }
  })

  tx.guard_rule("an invitation is in its sender's name until it ends", is_traced)

  // A change to an account edits none of these rows, so this looks at them all.
  can_all_invite = after.inviters.all().values().all(id => can_invite(id, tx.members))
  tx.guard_rule("an invitation only stands while its sender is a coordinator", can_all_invite)
}

// Whether they have an invitation that they haven't accepted.
pub fn is_invited(user_id: Str, accounts: Members) -> Bool {
  accounts.get(user_id)?.invited == true
}

fn can_invite(user_id: Str, accounts: Members) -> Bool {
  member = accounts.get(user_id) else return false
  member.role >= Role.coordinator.rank() and not member.disabled
}
