// A user's own account.
import messages
import widgets/toasts
import ../../src/account
import ./layout { Field, Shell }

view AccountScreen() at "/account" in Shell {
  <title>{say(:title)}</title>
  <header>
    <h1>{say(:title)}</h1>
    // This waits for unfinished saves itself, and holds even if the tab is closed meanwhile.
    <button on.click={Server.sign_out("/")}>{say(:sign_out)}</button>
  </header>
  <PasswordForm/>
}

view PasswordForm() {
  <form
    class="card"
    on.submit={
      await Server.account.change_password(form)
      form.reset()
      toasts.show(say(:password_changed), kind: :success)
    }
  >
    <Field
      label={say(:old_password)}
      name="old_password"
      type="password"
      required
      autocomplete="current-password"
    />
    <Field
      label={say(:new_password)}
      name="new_password"
      type="password"
      required
      autocomplete="new-password"
    />
    <button>{say(:change_password)}</button>
  </form>
}

table Say          | text: Literal? {
  title            | `Your account`
  sign_out         | `Sign out`
  old_password     | `Current password`
  new_password     | `New password`
  change_password  | `Change password`
  password_changed | `Your password has been changed.`
}

Say is translated
