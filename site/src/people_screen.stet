// The manager's list of accounts. For anyone else the query is refused, and they get the error
// page.
import fields
import icons { Icon }
import extra/data_table
import widgets/dialog
import widgets/menus
import widgets/toasts
import ../../share/press { new_press }
import ../../src/people { Person }
import ../../src/reminders
import ../../src/roles { Role }
import ./layout { Field, Shell }

table Status | label: Str {
  active     | "Active"
  invited    | "Invited"
  disabled   | "Disabled"
}

fn status_of(person: Person) -> Status {
  if person.is_disabled { :disabled } else if person.is_invited { :invited } else { :active }
}

fn is_active(person: Person) -> Bool { status_of(person) is :active }

// `status` is only the label, which the table shows, sorts by and searches.
data Line { person: Person, status: Text }

Line is fields.Fields

view PeopleScreen() at "/people" in Shell {
  live everyone = await Server.people.list()
  live lines = @everyone.map(person => Line { person, status: status_of(person).label })
  live columns = [
    data_table.column("person.name", "Name"),
    data_table.column("person.email", "Email"),
    data_table.column("person.role", "Role"),
    data_table.column("status", "Status"),
    data_table.column("reminder", "Reminder", searchable: false, has_data: false),
    data_table.actions_column("Actions"),
  ]
  live table =
    data_table.table(@lines, line => line.person.id, @columns, default_sort: "person.name")
  var is_inviting = false

  action remind_everyone() {
    skip if running

    detail = "Every active person gets a mail that asks them to respond, unless they've already responded or been reminded in this round. You won't be shown who has responded."
    if await dialog.confirm("Remind everyone?", detail, accept: "Send reminders") {
      await Server.reminders.remind_everyone(_press: new_press())

      // The reply may have come late, after a new round had started or someone had joined.
      if (await Server.people.list()).all(it => it.is_reminded or not is_active(it)) {
        toasts.show("Everyone has been reminded.", kind: :success)
      } else {
        toasts.show(
          "Not everyone has been reminded, since a round has started or someone has joined meanwhile. Choose “Remind everyone” again to reach them.",
          kind: :warning,
          duration: 15s,
        )
      }
    }
  }

  <title>"People"</title>
  <header>
    <hgroup>
      <h1>"People"</h1>
      <p>
        "Disabling an account stops that person signing in. Their response still counts in its round."
      </p>
      <p>
        "Reminding someone who has responded in this round sends no mail. Their row still reads “Reminded”, so that it doesn't give them away."
      </p>
    </hgroup>
    <div class="row">
      <button on.click={remind_everyone()}>"Remind everyone"</button>
      <button class="primary" on.click={@is_inviting = true}>"Invite someone"</button>
    </div>
  </header>
  <div class="stack">
    <data_table.Search table={@table}/>
    <data_table.Table table={@table} label="People">
      view cell(line, field) {
        match field {
          "status" => <span class="status" class.success={is_active(line.person)}>
            {line.status}
          </span>
          "reminder" => if is_active(line.person) or line.person.is_reminded {
            <Reminder person={line.person}/>
          }
          "actions" => if line.person.may_change { <PersonMenu person={line.person}/> }
          else => "{@table.cell_text(line, field)}"
        }
      }
    </data_table.Table>
    <data_table.Footer table={@table}/>
  </div>
  if @is_inviting { <InviteDialog on.close={@is_inviting = false}/> }
}

view Reminder(person: Person) {
  // This takes the focus when its button goes.
  <span tabindex="-1">
    if person.is_reminded {
      <span class="muted">"Reminded"</span>
    } else {
      <button
        class="small"
        aria-label="Remind {person.email}"
        on.click={await Server.reminders.remind(person.id, _press: new_press())}
      >
        "Remind"
      </button>
    }
  </span>
}

view PersonMenu(person: Person) {
  <menus.Menu class="ghost icon small" aria-label="Change {person.email}">
    view label() { <Icon name={icons.ellipsis}/> }
    for role in Role.all.filter(it => it != person.role) key role {
      <menus.MenuItem on.click={Server.people.set_role(person.id, role)}>
        "Make {role.name}"
      </menus.MenuItem>
    }
    <menus.MenuItem on.click={Server.people.set_disabled(person.id, not person.is_disabled)}>
      if person.is_disabled { "Enable" } else { "Disable" }
    </menus.MenuItem>
    if person.is_invited {
      <menus.MenuItem on.click={Server.people.withdraw(person.id)}>
        "Withdraw invitation"
      </menus.MenuItem>
    }
  </menus.Menu>
}

view InviteDialog(on.close) {
  <dialog.Dialog aria-label="Invitation" on.close={on.close()}>
    <form
      on.submit={
        await Server.people.invite(form, _press: new_press())
        on.close()
      }
    >
      <h2>"Invite someone"</h2>
      <Field label="Their name" name="name" required autocomplete="off"/>
      <Field label="Their email" name="email" type="email" required autocomplete="off"/>
      <label>
        "Their role"
        <select name="role">
          for role in Role.all { <option value={role}>{role.name}</option> }
        </select>
      </label>
      <p class="muted">"A manager can demote or disable any other manager, including you."</p>
      <footer>
        <button type="button" on.click={on.close()}>"Cancel"</button>
        <button class="primary">"Invite"</button>
      </footer>
    </form>
  </dialog.Dialog>
}
