// A user's own account.
import ../../src/account
import ./frame { Field, Shell }

view AccountScreen() at "/account" in Shell {
  live me = await Server.account.me()
  var is_changed = false

  <title>"Your account"</title>
  <main class="flow narrow">
    <header>
      <h1>"Your account"</h1>
    </header>
    <NameForm name={@me.name}/>
    <form
      class="card"
      on.submit={
        @is_changed = false
        await Server.account.change_password(form)
        form.reset()
        @is_changed = true
      }
    >
      <Field
        label="Current password"
        name="old_password"
        type="password"
        required
        autocomplete="current-password"
      />
      <Field
        label="New password"
        name="new_password"
        type="password"
        required
        autocomplete="new-password"
      />
      <button class="primary">"Change password"</button>
      <p role="status">
        if @is_changed { "Your password has been changed." }
      </p>
    </form>
  </main>
}

view NameForm(name: Str) {
  var is_saved = false

  // allow(unchecked-edit): Of two changes to a name, the later stands with no warning.
  <form
    class="card"
    key={1}
    on.submit={
      @is_saved = false
      await Server.account.rename(form)
      form.reset()  // so that the field follows their name again
      @is_saved = true
    }
  >
    <Field
      label="Your name"
      name="name"
      value={name}
      autocomplete="name"
      on.input={@is_saved = false}
    />
    <button class="primary">"Save name"</button>
    <p role="status">
      if @is_saved { "Your name has been saved." }
    </p>
  </form>
}
