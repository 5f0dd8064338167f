// The chairs' list of accounts. For anyone else the query is refused, and they get the error page.
import icons { Icon }
import extra/data_table { column }
import widgets/dialog
import widgets/menus { Menu, MenuItem }
import widgets/toasts
import ../../src/account
import ../../src/people { Account }
import ../../src/roles { Role }
import ./layout { Field, Shell }
import ./parts { Person }

view PeopleScreen() at "/people" in Shell {
  live everyone = await Server.people.list()
  live me = await Server.account.me()
  live columns = [
    column("name", "Name"),
    column("email", "Email"),
    column("role", "Role"),
    column("is_let_in", "Status"),
    data_table.actions_column("Actions", width: 140),
  ]
  live table = data_table.table(@everyone, it => it.id, @columns, default_sort: "name")
  var is_inviting = false

  <title>"People"</title>
  <header>
    <hgroup>
      <h1>"People"</h1>
      <p>"Someone who joins by themselves sees nothing of the team until a chair lets them in."</p>
    </hgroup>
    <button class="primary" on.click={@is_inviting = true}>"Invite someone"</button>
  </header>
  <data_table.Table table={@table} label="People">
    view cell(person, field) {
      match field {
        "name" => <Person name={person.name}/>
        "is_let_in" => <Status person={person}/>
        "actions" => <Actions person={person} is_admin={@me.is_admin}/>
        else => "{@table.cell_text(person, field)}"
      }
    }
  </data_table.Table>
  if @everyone.size > 10 { <data_table.Footer table={@table}/> }
  if @is_inviting {
    <InviteDialog is_admin={@me.is_admin} on.close={@is_inviting = false}/>
  }
}

view Status(person: Account) {
  if person.is_disabled {
    <span class="status">"Disabled"</span>
  } else if person.is_invited {
    <span class="status primary">"Invited"</span>
  } else if person.is_let_in {
    <span class="status success">"On the team"</span>
  } else {
    <span class="status warning">"Waiting"</span>
  }
}

view Actions(person: Account, is_admin: Bool) {
  <div class="row actions">
    if not person.is_let_in and not person.is_disabled {
      <button
        class="small"
        aria-label="Let in {person.email}"
        on.click={await Server.people.let_in(person.id)}
      >
        "Let in"
      </button>
    }
    if person.may_change {
      <Menu class="ghost icon small" aria-label="Change {person.email}">
        view label() { <Icon name={icons.ellipsis}/> }
        for role in Role.all.filter(it => is_admin and it != person.role) key role {
          <MenuItem on.click={await Server.people.set_role(person.id, role)}>
            "Make {role.name}"
          </MenuItem>
        }
        <MenuItem on.click={await Server.people.set_disabled(person.id, not person.is_disabled)}>
          if person.is_disabled { "Enable" } else { "Disable" }
        </MenuItem>
        if person.is_invited {
          <MenuItem on.click={await Server.people.withdraw(person.id)}>
            "Withdraw invitation"
          </MenuItem>
        }
      </Menu>
    }
  </div>
}

view InviteDialog(is_admin: Bool, on.close) {
  <dialog.Dialog aria-label="Invite someone" on.close={on.close()}>
    <form
      on.submit={
        await Server.people.invite(form)
        toasts.show("The invitation is on its way.", kind: :success)
        await on.close()
      }
    >
      <h2>"Invite someone"</h2>
      <Field label="Their name" name="name" required autocomplete="off"/>
      <Field label="Their email" name="email" type="email" required autocomplete="off"/>
      <label>
        "Their role"
        <select name="role">
          for role in Role.all.filter(it => is_admin or it is :member) key role {
            <option value={role}>{role.name}</option>
          }
        </select>
      </label>
      if is_admin {
        <p class="muted">
          "Chairs plan calls. An admin can also demote or disable any other admin, including you."
        </p>
      }
      <footer>
        <button type="button" on.click={on.close()}>"Cancel"</button>
        <button class="primary">"Invite"</button>
      </footer>
    </form>
  </dialog.Dialog>
}
