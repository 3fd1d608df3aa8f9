// A user's own account.
import editing { Draft }
import widgets/toasts
import ../../src/account { Profile }
import ./address { Address }
import ./layout { Field, Shell }

view AccountScreen() at "/account" in Shell {
  live profile = await Server.account.my_profile()
  live email = await Server.account.my_email()

  <title>"Your account"</title>
  <hgroup>
    <h1>"Your account"</h1>
    <Address email={@email}/>
    <p>"You sign in with this address. Those you're suggested to see it, under your name."</p>
  </hgroup>
  <div class="two-columns">
    <ProfileForm key={1} profile={@profile}/>
    <PasswordForm/>
  </div>
}

view ProfileForm(profile: Profile) {
  var draft = Draft.of(profile)

  <form
    class="card"
    edits={edit @draft}
    key={1}
    on.submit={
      await Server.account.edit_profile(form)
      toasts.show("Your profile has been saved.", kind: :success)
    }
  >
    <hgroup>
      <h2>"Profile"</h2>
      <p>"This is what people see when you're suggested to them."</p>
    </hgroup>
    <Field label="Name" value={edit @draft.name} required autocomplete="name"/>
    <div>
      <label>
        "How you like to work"
        <textarea
          value={edit @draft.about}
          placeholder="Mornings, paper first, no puns before lunch"
        ></textarea>
      </label>
    </div>
    <button class="primary">"Save profile"</button>
  </form>
}

view PasswordForm() {
  <form
    class="card"
    on.submit={
      await Server.account.change_password(form)
      form.reset()
      toasts.show("Your password has been changed.", kind: :success)
    }
  >
    <h2>"Password"</h2>
    <Field
      label="Current password"
      name="old_password"
      type="password"
      required
      autocomplete="current-password"
    />
    <Field
      label="New password"
      name="new_password"
      type="password"
      required
      autocomplete="new-password"
    />
    <button>"Change password"</button>
  </form>
}
