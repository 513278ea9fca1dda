// The leaders' list of everyone in the club.
import avatar { Avatar }
import fields
import icons { Icon }
import extra/data_table { DataTable }
import widgets/dialog
import widgets/menus { Menu, MenuItem }
import ../../src/account
import ../../src/people { Entry, Standing }
import ../../src/roles { Role }
import ./layout { PhoneLink, Shell }
import ./roll_forms { AddForm, EditForm, InviteForm, PasteForm }

// What the table shows, sorts and searches by.
data Row { id: Text, name: Text, phone: Text, email: Text, standing: Text, role: Text }

Row is fields.Fields

table standing_label(standing: Standing) -> Str {
  :signs_in   => "Signs in"
  :invited    => "Invited"
  :phone_only => "Phone only"
  :left       => "Has left"
}

table role_label(role: Role) -> Str {
  :member => "Member"
  :leader => "Leader"
  :admin  => "Admin"
}

fn row_for(entry: Entry) -> Row {
  Row {
    id: entry.id,
    name: entry.details.name,
    phone: entry.details.phone else "",
    email: entry.email else "",
    standing: standing_label(entry.standing),
    role: role_label(entry.role),
  }
}

type OpenForm = add | paste | details(id: Text) | invite(id: Text)

view RollScreen() at "/roll" in Shell {
  live everyone = await Server.people.list()
  live me = await Server.account.me()
  live by_id = Map.of(@everyone, entry => (copy entry.id, copy entry))
  live current = @everyone.count(entry => entry.standing is not :left)
  live offline = @everyone.count(entry => entry.standing is :phone_only | :invited)
  live columns = [
    data_table.column("name", "Name"),
    data_table.column("phone", "Phone", sortable: false),
    data_table.column("email", "Email"),
    data_table.column("standing", "Account", filter: true),
    data_table.column("role", "Role", filter: true),
    data_table.actions_column("Actions"),
  ]
  live table =
    data_table.table(@everyone.map(row_for), row => row.id, @columns, default_sort: "name")
  var open_form: OpenForm? = none

  <title>"Club roll"</title>
  <header>
    <hgroup>
      <h1>"Club roll"</h1>
      <p>
        "{@current.with_noun("member", "members")}, of whom {@offline} can only be reached by phone"
      </p>
    </hgroup>
    <button on.click={@open_form = :paste}>
      <Icon name={icons.clipboard_paste}/>"Paste a list"
    </button>
    <button class="primary" on.click={@open_form = :add}>
      <Icon name={icons.user_plus}/>"Add someone"
    </button>
  </header>
  <DataTable table={@table} label="Members">
    view cell(row, field) {
      entry = @by_id.get(row.id) else return
      match field {
        "name" => <span class="person"><Avatar name={row.name}/>{row.name}</span>
        "phone" => <PhoneLink phone={entry.details.phone}/>
        "standing" => <span
          class="badge"
          class.success={entry.standing is :signs_in}
          class.warning={entry.standing is :invited}
        >
          {row.standing}
        </span>
        "actions" => <Actions
          entry={entry}
          is_admin={@me.role is :admin}
          on.open={@open_form = value}
        />
        else => "{@table.cell_text(row, field)}"
      }
    }
  </DataTable>
  match @open_form {
    some(:add) => <AddForm on.close={@open_form = none}/>
    some(:paste) => <PasteForm on.close={@open_form = none}/>
    some(:details(id)) => if @by_id.get(id) is some(entry) {
      <EditForm entry={entry} on.close={@open_form = none}/>
    }
    some(:invite(id)) => if @by_id.get(id) is some(entry) {
      <InviteForm entry={entry} on.close={@open_form = none}/>
    }
    none => {}
  }
}

view Actions(entry: Entry, is_admin: Bool, on.open: OpenForm) {
  action record_leaving() {
    skip if running

    is_sure = await dialog.confirm(
      "Has {entry.details.name} left the club?",
      detail: "They won't be able to sign in, and nobody will be asked to phone them.",
      accept: "Yes, they've left",
      is_destructive: true,
    )
    if is_sure { await Server.people.set_left(entry.id, true) }
  }

  <Menu aria-label="Actions for {entry.details.name}" class="ghost icon">
    view label() { <Icon name={icons.ellipsis}/> }
    <MenuItem on.click={on.open(:details(entry.id))}>"Edit name or number"</MenuItem>
    if entry.may_manage and entry.standing is :left {
      <MenuItem on.click={Server.people.set_left(entry.id, false)}>"Has rejoined"</MenuItem>
    } else if entry.may_manage {
      if entry.standing is not :signs_in {
        <MenuItem on.click={on.open(:invite(entry.id))}>"Send an invitation"</MenuItem>
      }
      for role in Role.all if is_admin and entry.email is not none and role != entry.role {
        <MenuItem on.click={Server.people.set_role(entry.id, role)}>"Make {role.name}"</MenuItem>
      }
      <MenuItem on.click={record_leaving()}>"Has left the club"</MenuItem>
    }
  </Menu>
}
