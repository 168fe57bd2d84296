// A user's own account.
import editing { Draft }
import widgets/toasts
import ../../src/account
import ./fields { Field }
import ./layout { Shell }

view AccountScreen() at "/account" in Shell {
  live name = await Server.account.my_name()
  var draft = Draft.of(@name)

  <title>"Your account"</title>
  <h1>"Your account"</h1>
  <div class="columns top">
    <form
      class="card"
      edits={edit @draft}
      key={1}
      on.submit={
        await Server.account.rename(form)
        toasts.show("Your name has been saved.", kind: :success)
      }
    >
      <Field
        label="Your name"
        hint="The council sees it on your entries. Residents don't."
        value={edit @draft}
        required
      />
      <footer><button>"Save name"</button></footer>
    </form>
    <PasswordForm/>
  </div>
}

view PasswordForm() {
  var is_changed = false

  <form
    class="card"
    on.submit={
      @is_changed = false
      await Server.account.change_password(form)
      form.reset()
      @is_changed = true
    }
  >
    <Field
      label="Current password"
      name="old_password"
      type="password"
      required
      autocomplete="current-password"
    />
    <Field
      label="New password"
      name="new_password"
      type="password"
      required
      autocomplete="new-password"
    />
    <footer><button>"Change password"</button></footer>
    <p role="status">
      if @is_changed { "Your password has been changed." }
    </p>
  </form>
}
