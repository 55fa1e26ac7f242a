// Inviting someone, and changing their account.
import widgets/dialog
import ../../src/people { ShownPerson }
import ../../src/roles { Role }
import ./layout { Field, announce }

pub view InviteDialog(is_admin: Bool, on.close) {
  <dialog.Dialog aria-label="Invite someone" on.close={on.close()}>
    <InviteForm is_admin={is_admin} on.close={on.close()}/>
  </dialog.Dialog>
}

view InviteForm(is_admin: Bool, on.close) {
  <form
    on.submit={
      await Server.people.invite(form)
      announce("The invitation is on its way.")
      on.close()
    }
  >
    <h2>"Invite someone"</h2>
    <p class="muted">"They get a link by email, and don't have to wait to be let in."</p>
    <Field label="Their name" name="name" required autocomplete="off"/>
    <Field label="Their email" name="email" type="email" required autocomplete="off"/>
    <label>
      "Their role"
      <select name="role">
        for role in Role.all.filter(it => is_admin or it is :member) key role {
          <option value={role}>{role.name}</option>
        }
      </select>
    </label>
    if is_admin {
      <p class="muted">"An admin can demote or disable any other admin, including you."</p>
    }
    <footer>
      <button type="button" on.click={on.close()}>"Cancel"</button>
      <button class="primary">"Invite"</button>
    </footer>
  </form>
}

pub view ManageDialog(person: ShownPerson, is_admin: Bool, on.close) {
  // This doesn't follow the account, so the button can't become its opposite under someone's
  // finger.
  var is_disabling = person.standing is not :disabled

  fn finish(news: Str) {
    announce(news)
    on.close()
  }

  <dialog.Dialog aria-label="Manage {person.name}" on.close={on.close()}>
    <div class="stack">
      <hgroup><h2>{person.name}</h2><p>{person.email}</p></hgroup>
      <p>"Disabling an account signs it out, and takes the person off every run that's to come."</p>
      <div class="row">
        for role in Role.all.filter(it => is_admin and it != person.role) key role {
          <button
            on.click={
              await Server.people.set_role(person.id, role)
              finish("{person.name}'s role is now {role.name}.")
            }
          >
            "Make {role.name}"
          </button>
        }
        <button
          class.danger={@is_disabling}
          on.click={
            await Server.people.set_disabled(person.id, @is_disabling)
            finish(
              "{person.name}'s account is {if @is_disabling { "disabled" } else { "enabled" }}."
            )
          }
        >
          if @is_disabling { "Disable account" } else { "Enable account" }
        </button>
        if person.standing is :invited {
          <button on.click={await Server.people.withdraw(person.id)}>"Withdraw invitation"</button>
        }
        <button class="ghost" autofocus on.click={on.close()}>"Close"</button>
      </div>
    </div>
  </dialog.Dialog>
}
