// The coordinator's list of accounts. For anyone else the query is refused, and they get the error
// page.
import avatar { Avatar }
import widgets/dialog { Dialog }
import widgets/toasts
import ../../src/people { Person }
import ../../src/roles { Role }
import ./frame { Field, FormButtons, Shell }

table describe(role: Role) -> Str {
  :observer    => "Observer: only looks"
  :technician  => "Technician: reports and repairs"
  :coordinator => "Coordinator: also layout and people"
}

view PeopleScreen() at "/people" in Shell {
  live everyone = await Server.people.list()

  <title>"People"</title>
  <main class="flow">
    <header><h1>"People"</h1></header>
    <div class="columns">
      <section class="wide">
        <h2>"The team"</h2>
        <ul class="list">
          for person in @everyone { <PersonRow person={person}/> }
        </ul>
      </section>
      <section>
        <h2>"Invite someone"</h2>
        <InvitationForm/>
      </section>
    </div>
  </main>
}

view InvitationForm() {
  <form
    on.submit={
      await Server.people.invite(form)
      form.reset()
      toasts.show("They've been mailed a link to choose a password.", kind: :success)
    }
  >
    <Field label="Their name" name="name" required autocomplete="off"/>
    <Field label="Their email" name="email" type="email" required autocomplete="off"/>
    <label>
      "Their role"
      <select name="role" value="technician">
        for role in Role.all { <option value={role}>{describe(role)}</option> }
      </select>
    </label>
    <p class="muted">
      "A coordinator can demote or disable any other, including you. That ends the invitations that they've sent and nobody has accepted."
    </p>
    <button class="primary">"Invite"</button>
  </form>
}

view PersonRow(person: Person) {
  var is_renaming = false

  <li tabindex="-1">
    <Avatar name={person.name}/>
    <div>
      "{person.name} "
      <span class="badge">{person.role.name}</span>
      if person.is_invited { " " <span class="badge warning">"invited"</span> }
      if person.is_disabled { " " <span class="badge danger">"disabled"</span> }
      <small>{person.email}</small>
    </div>
    <span class="row actions">
      <button class="small ghost" aria-label="Rename {person.email}" on.click={@is_renaming = true}>
        "Rename"
      </button>
      if person.may_change { <PersonActions person={person}/> }
    </span>
    if @is_renaming {
      <RenameDialog person={person} on.close={@is_renaming = false}/>
    }
  </li>
}

view RenameDialog(person: Person, on.close) {
  <Dialog aria-label="Change a name" on.close={on.close()}>
    // allow(unchecked-edit): Of two changes to a name, the later stands with no warning.
    <form
      on.submit={
        await Server.people.rename(person.id, form)
        toasts.show("The name has been saved.", kind: :success)
        on.close()
      }
    >
      <h2>"Change a name"</h2>
      <p class="muted">{person.email}</p>
      <Field label="Name" name="name" value={person.name} autocomplete="off" autofocus/>
      <FormButtons accept="Save name" on.cancel={on.close()}/>
    </form>
  </Dialog>
}

view PersonActions(person: Person) {
  for role in Role.all if role != person.role {
    <button
      class="small ghost"
      aria-label="Make {person.email} {role.name}"
      on.click={
        if role is :observer and not await may_free_claims("Make {person.name} an observer?") {
          return
        }
        await Server.people.set_role(person.id, role)
      }
    >
      "Make {role.name}"
    </button>
  }
  if person.is_invited {
    <button
      class="small"
      aria-label="Withdraw {person.email}"
      on.click={await Server.people.withdraw(person.id)}
    >
      "Withdraw"
    </button>
  } else if person.is_disabled {
    <button
      class="small"
      aria-label="Enable {person.email}"
      on.click={await Server.people.set_disabled(person.id, false)}
    >
      "Enable"
    </button>
  } else {
    <button
      class="small"
      aria-label="Disable {person.email}"
      on.click={
        if await may_free_claims("Disable {person.name}?") {
          await Server.people.set_disabled(person.id, true)
        }
      }
    >
      "Disable"
    </button>
  }
}

fn may_free_claims(question: Str) -> Bool {
  await dialog.confirm(
    question,
    detail: "Any repairs that they've claimed will be released, and any invitations of theirs that are still waiting will end.",
    accept: "Go ahead",
  )
}
