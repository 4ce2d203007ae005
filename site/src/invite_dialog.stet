// Inviting someone by email.
import messages
import widgets/toasts
import ../../src/people
import ../../src/roles { Role }
import ./layout { Field, FormButtons, FormDialog }

pub fn role_name(role: Role) -> Text { say(:role_name(role)) }

pub view InviteDialog(on.close) {
  <FormDialog title={say(:title)} on.close={on.close()}>
    <form
      on.submit={
        await Server.people.invite(form)
        toasts.show(say(:sent), kind: :success)
        await on.close()
      }
    >
      <Field label={say(:name)} name="name" required autocomplete="off"/>
      <Field label={say(:email)} name="email" type="email" required autocomplete="off"/>
      <label>
        {say(:role)}
        <select name="role">
          for role in Role.all { <option value={role}>{role_name(role)}</option> }
        </select>
      </label>
      <p class="muted">{say(:role_hint)}</p>
      <FormButtons action={say(:invite)} on.cancel={on.close()}/>
    </form>
  </FormDialog>
}

table Say               | text: Literal? {
  title                 | `Invite someone`
  name                  | `Their name`
  email                 | `Their email`
  role                  | `Their role`
  role_name(role: Role) | `{role, select, coordinator {Coordinator} other {Volunteer}}`
  role_hint             | `A coordinator sees every household, and can change anyone's account, including yours.`
  invite                | `Invite`
  sent                  | `We've emailed them a link for choosing a password.`
}

Say is translated
