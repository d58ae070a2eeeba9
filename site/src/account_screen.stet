// A user's own account.
import editing { Draft }
import widgets/toasts
import ../../src/account
import ../../src/profiles { Profile }
import ./layout { Field, LongField, Shell }

view AccountScreen() at "/account" in Shell {
  live profile = await Server.profiles.mine()

  <title>"Your account"</title>
  <h1>"Your account"</h1>
  <div class="columns"><ProfileForm profile={@profile}/><PasswordForm/></div>
}

view ProfileForm(profile: Profile) {
  var typed = Draft.of(profile)

  <form
    class="card wide"
    edits={edit @typed}
    key="profile"
    on.submit={
      await Server.profiles.update(form)
      toasts.show("Your profile is saved.", kind: :success)
    }
  >
    <h2>"Profile"</h2>
    <Field label="Your name" value={edit @typed.name} required autocomplete="name"/>
    <LongField
      label="About you"
      hint="The chairs see this beside your proposals."
      value={edit @typed.biography}
    />
    <div><button class="primary">"Save profile"</button></div>
  </form>
}

view PasswordForm() {
  var is_changed = false

  <form
    class="card"
    on.submit={
      @is_changed = false
      await Server.account.change_password(form)
      form.reset()
      @is_changed = true
    }
  >
    <h2>"Password"</h2>
    <Field
      label="Current password"
      name="old_password"
      type="password"
      required
      autocomplete="current-password"
    />
    <Field
      label="New password"
      name="new_password"
      type="password"
      required
      autocomplete="new-password"
    />
    <div><button>"Change password"</button></div>
    <p role="status">
      if @is_changed { "Your password has been changed." }
    </p>
  </form>
}
