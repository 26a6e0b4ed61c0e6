// The partners' list of accounts. For anyone else the query is refused, and they get the error
// page.
import avatar { Avatar }
import calls
import icons { Icon }
import extra/data_table
import widgets/dialog
import widgets/menus
import widgets/toasts
import ../../src/people { Person, Rights }
import ../../src/roles { Role }
import ./layout { Shell }
import ./parts { Field, FormDialog, Heading }

table role_label(role: Role) -> Str {
  :consultant => "Consultant"
  :partner    => "Partner"
}

view PeopleScreen() at "/people" in Shell {
  live everyone = await Server.people.list()
  live columns = [
    data_table.column("name", "Name"),
    data_table.column("email", "Email"),
    data_table.column("role", "Role"),
    data_table.actions_column("Actions"),
  ]
  live table = data_table.table(
    @everyone,
    person => person.id,
    @columns,
    default_sort: "name",
    is_paged: false,
  )
  var is_inviting = false

  <Heading title="People" about="Everyone here can read the whole book.">
    <button class="primary" on.click={@is_inviting = true}>
      <Icon name={icons.user_plus}/>
      "Invite someone"
    </button>
  </Heading>
  <data_table.Table table={@table} label="People">
    view cell(person, field) {
      match field {
        "name" => <span class="row person"><Avatar name={person.name}/>{person.name}</span>
        "email" => "{person.email}"
        "role" => <Standing person={person} everyone={@everyone}/>
        else => if person.may_change { <PersonMenu person={person} everyone={@everyone}/> }
      }
    }
  </data_table.Table>
  if @is_inviting { <InviteDialog on.close={@is_inviting = false}/> }
}

view Standing(person: Person, everyone: [Person]) {
  <span>"{role_label(person.role)} "</span>
  if person.is_disabled {
    <span class="badge danger">"Disabled"</span>
  } else if person.is_invited {
    <span class="badge">"Invited"</span>
  }
  if everyone.first_where(it => it.id == person.sender_id) is some(sender) {
    <small class="subline">"Invitation from {sender.name}"</small>
  }
}

// Returns none if this person has no invitations waiting.
fn invitations_warning(person: Person, everyone: [Person]) -> Text? {
  names = everyone.filter(it => it.sender_id == person.id).map(it => copy it.name)
  if names.is_empty() { return none }
  "Their waiting invitations will be withdrawn: {names.join(", ")}. "
    + "Any open leads that those people were given will become unassigned."
}

view PersonMenu(person: Person, everyone: [Person]) {
  live decision = calls.deciding_on(Rights {
    role: person.role,
    is_disabled: person.is_disabled,
    revision: person.revision,
  })

  action set_role(role: Role) {
    skip if running

    if invitations_warning(person, everyone) is some(warning) {
      question = "Make {person.name} a {role.name}?"
      accept = "Change their role"
      if not await dialog.confirm(question, detail: warning, accept: accept, is_destructive: true) {
        return
      }
    }

    await Server.people.set_role(person.id, @decision.seen, role)
  }

  action disable() {
    skip if running

    var detail = "They'll be signed out, and their open leads will become unassigned."
    if invitations_warning(person, everyone) is some(warning) { detail += " {warning}" }
    accept = "Disable their account"
    if await dialog.confirm(
      "Disable {person.name}?",
      detail: detail,
      accept: accept,
      is_destructive: true,
    ) {
      await Server.people.set_disabled(person.id, @decision.seen, true)
    }
  }

  <menus.Menu class="ghost icon small" aria-label="Change {person.name}">
    view label() { <Icon name={icons.ellipsis}/> }
    for role in Role.all if role != person.role {
      <menus.MenuItem on.click={set_role(role)}>"Make {role.name}"</menus.MenuItem>
    }
    if person.is_disabled {
      <menus.MenuItem on.click={await Server.people.set_disabled(person.id, @decision.seen, false)}>
        "Enable"
      </menus.MenuItem>
    } else {
      <menus.MenuItem on.click={disable()}>"Disable"</menus.MenuItem>
    }
    if person.is_invited {
      <menus.MenuItem on.click={await Server.people.withdraw(person.id, @decision.seen)}>
        "Withdraw invitation"
      </menus.MenuItem>
    }
  </menus.Menu>
}

view InviteDialog(on.close) {
  <FormDialog
    title="Invite a colleague"
    label="Invitation"
    submit="Invite"
    on.submit={
      await Server.people.invite(form)
      toasts.show("The invitation is on its way.", kind: :success)
      on.close()
    }
    on.close={on.close()}
  >
    <Field label="Their name" name="name" required autocomplete="off"/>
    <Field label="Their email" name="email" type="email" required autocomplete="off"/>
    <label>
      "Their role"
      <select name="role">
        for role in Role.all { <option value={role}>{role_label(role)}</option> }
      </select>
    </label>
    <p class="muted">"A partner can demote or disable any other partner, including you."</p>
  </FormDialog>
}
