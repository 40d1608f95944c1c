// How staff add someone, who is then mailed a link to choose a password.
import icons { Icon }
import widgets/dialog
import widgets/toasts
import ../../src/account
import ../../src/people
import ../../src/roles { Role }
import ./layout { Field }

// Without `may_give_roles`, whoever is invited is a client.
pub view InviteButton(may_give_roles: Bool, ...button) {
  var is_open = false

  <button on.click={@is_open = true} ...><Icon name={icons.user_plus}/>"Invite someone"</button>
  if @is_open {
    <InviteDialog may_give_roles={may_give_roles} on.close={@is_open = false}/>
  }
}

view InviteDialog(may_give_roles: Bool, on.close) {
  fn invite(name: account.UserName, email: Text, role: Role?) {
    await Server.people.invite(name, email, role else :client)
    toasts.show("{name} has been invited.", kind: :success)
    await on.close()
  }

  <dialog.Dialog aria-label="Invitation" on.close={on.close()}>
    <form on.submit={await invite(form)}>
      <hgroup>
        <h2>"Send an invitation"</h2>
        <p>"They'll get an email with a link to choose a password."</p>
      </hgroup>
      <Field label="Their name" name="name" required autocomplete="off" autofocus/>
      <Field label="Their email" name="email" type="email" required autocomplete="off"/>
      if may_give_roles {
        <label>
          "Their role"
          <select name="role">
            for role in Role.all key role { <option value={role}>{role.name}</option> }
          </select>
        </label>
        <p class="muted">
          "Families and nannies are clients. An admin can demote or disable any other admin, including you."
        </p>
      }
      <footer>
        <button type="button" on.click={on.close()}>"Cancel"</button>
        <button class="primary">"Invite"</button>
      </footer>
    </form>
  </dialog.Dialog>
}
