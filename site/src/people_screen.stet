// The laboratory's list of accounts. For an operator the query is refused.
import icons { Icon }
import extra/data_table
import widgets/toasts
import ../../src/account
import ../../src/people { Person }
import ../../src/roles { Role }
import ./layout { Shell }
import ./parts { Field, FormButtons, FormDialog, Heading }

view PeopleScreen() at "/people" in Shell {
  live everyone = await Server.people.list()
  live me = await Server.account.me()
  live is_manager = @me.role is :manager
  live columns = [
    data_table.column("name", "Name"),
    data_table.column("email", "Email"),
    data_table.column("role", "Role"),
    data_table.actions_column("Change", width: 104),
  ]
  live table = data_table.table(@everyone, person => person.id, @columns, default_sort: "name")
  var is_inviting = false
  var changed_id: Text? = none

  <Heading title="People" detail="Operators ask for tests, and chemists answer them.">
    <button class="primary" on.click={@is_inviting = true}>
      <Icon name={icons.plus}/>"Invite someone"
    </button>
  </Heading>
  <data_table.Table table={@table} label="People">
    view cell(person, field) {
      match field {
        "name" => {
          <strong>{person.name}</strong>
          if person.is_invited { <span class="badge">"Invited"</span> }
          if person.is_disabled { <span class="badge danger">"Disabled"</span> }
        }
        "actions" => if person.may_change {
          <button
            class="small"
            aria-label="Change {person.email}"
            on.click={@changed_id = copy person.id}
          >
            "Change"
          </button>
        }
        else => "{@table.cell_text(person, field)}"
      }
    }
  </data_table.Table>
  <data_table.Footer table={@table}/>
  if @is_inviting {
    <Invitation is_manager={@is_manager} on.close={@is_inviting = false}/>
  }
  if @everyone.first_where(person => person.id == @changed_id) is some(person) {
    <Changes person={person} is_manager={@is_manager} on.close={@changed_id = none}/>
  }
}

view Invitation(is_manager: Bool, on.close) {
  <FormDialog title="Invite someone" on.close={on.close()}>
    <form
      on.submit={
        await Server.people.invite(form)
        toasts.show("The invitation is on its way.", kind: :success)
        on.close()
      }
    >
      <Field label="Their name" name="name" required autocomplete="off"/>
      <Field label="Their email" name="email" type="email" required autocomplete="off"/>
      <label>
        "Their role"
        <select name="role">
          for role in Role.all.filter(it => is_manager or it is :operator) key role {
            <option value={role}>{role.name}</option>
          }
        </select>
      </label>
      if is_manager {
        <small class="muted">"A manager can demote or disable any other, including you."</small>
      }
      <FormButtons submit="Send invitation" on.close={on.close()}/>
    </form>
  </FormDialog>
}

view Changes(person: Person, is_manager: Bool, on.close) {
  <FormDialog title="{person.name}, {person.role.name}" on.close={on.close()}>
    <div class="stack">
      for role in Role.all.filter(it => is_manager and it != person.role) key role {
        <button
          on.click={
            await Server.people.set_role(person.id, role)
            on.close()
          }
        >
          "Make {role.name}"
        </button>
      }
      <button
        on.click={
          await Server.people.set_disabled(person.id, not person.is_disabled)
          on.close()
        }
      >
        if person.is_disabled { "Enable" } else { "Disable" }
      </button>
      if person.is_invited {
        <button on.click={await Server.people.withdraw(person.id)}>"Withdraw invitation"</button>
      }
      <button class="ghost" autofocus on.click={on.close()}>"Close"</button>
    </div>
  </FormDialog>
}
