// The people who haven't heard, whom a leader may phone in person.
import fields
import icons { Icon }
import extra/data_table
import widgets/menus { Menu, MenuItem }
import ../../src/progress { Progress, Unreached }
import ../../src/roll { NamedPerson }
import ./call_outcomes { ReachedForm, record_miss }
import ./layout { PhoneLink }
import ./news_parts { LastTry }
import ./roll_forms { EditForm }
import ../../src/people
import ../../src/corrections

// What the table sorts by.
data Row { id: Text, name: Text, phone: Text, status: Text, tries: Text }

Row is fields.Fields

fn row_for(person: Unreached) -> Row {
  Row {
    id: person.id,
    name: person.name,
    phone: person.phone else "",
    status: status_label(person),
    tries: person.tries.size.zero_pad(3),
  }
}

fn status_label(person: Unreached) -> Text {
  match person.status {
    :with_caller(caller) => "On {caller}'s list"
    :with_other_notice(caller) => "{caller} has them for other news"
    :waiting => if person.tries.is_empty() {
      "Waiting for a caller"
    } else {
      "Waiting for another try"
    }
    :wrong_number => "Wrong number"
    :paused => "Calls paused"
    :no_number => "Needs a number"
    :left => "Has left the club"
    :closed => "Not reached"
  }
}

// The forms are kept here, so that they stay open if the last person hears meanwhile.
pub view StillToReach(progress: Progress) {
  var reached: NamedPerson? = none
  var editing_id: Text? = none

  if not progress.unreached.is_empty() {
    <section class="stack">
      <h2>
        if progress.news.closed_at is none { "Still to reach" } else { "Never reached" }
      </h2>
      <UnreachedTable
        progress={progress}
        on.reach={@reached = value}
        on.edit={@editing_id = value}
      />
    </section>
  }
  if @editing_id is some(id) { <NumberEditor id={id} on.close={@editing_id = none}/> }
  if @reached is some(person) {
    <ReachedForm
      notice_id={progress.news.id}
      person_id={person.id}
      name={person.name}
      households={progress.households}
      on.close={@reached = none}
    />
  }
}

view UnreachedTable(progress: Progress, on.reach: NamedPerson, on.edit: Text) {
  live by_id = Map.of(progress.unreached, person => (copy person.id, copy person))
  live columns = [
    data_table.column("name", "Name"),
    data_table.column("phone", "Phone", sortable: false),
    data_table.column("status", "Where it stands"),
    data_table.column("tries", "Tries"),
    data_table.actions_column("Actions"),
  ]
  live table =
    data_table.table(progress.unreached.map(row_for), row => row.id, @columns, default_sort: "name")

  <data_table.Table table={@table} label="Still to reach">
    view cell(row, field) {
      person = @by_id.get(row.id) else return
      match field {
        "name" => <strong>{row.name}</strong>
        "phone" => <PhoneLink phone={person.phone}/>
        "status" => <StatusBadge person={person}/>
        "tries" => if person.tries.is_empty() {
          <small class="muted">"None yet"</small>
        } else {
          <LastTry tries={person.tries}/>
        }
        else => if progress.may_phone {
          <Actions
            notice_id={progress.news.id}
            person={person}
            on.reach={on.reach(NamedPerson { id: row.id, name: row.name })}
            on.edit={on.edit(row.id)}
          />
        }
      }
    }
  </data_table.Table>
  if @table.page_count > 1 { <data_table.Footer table={@table}/> }
}

view NumberEditor(id: Text, on.close) {
  live everyone = Server.people.list()

  if (@everyone else []).first_where(it => it.id == id) is some(entry) {
    <EditForm entry={entry} on.close={on.close()}/>
  }
}

view StatusBadge(person: Unreached) {
  live tone: Literal = match person.status {
    :with_caller(_) => "hue-1"
    :waiting | :with_other_notice(_) => "warning"
    else => "danger"
  }

  <span class="badge {@tone}">{status_label(person)}</span>
}

view Actions(notice_id: Text, person: Unreached, on.reach, on.edit) {
  live is_held = person.status is :paused | :wrong_number

  <Menu aria-label="Actions for {person.name}" class="ghost icon">
    view label() { <Icon name={icons.ellipsis}/> }
    <MenuItem on.click={on.reach()}>"I reached them"</MenuItem>
    <MenuItem on.click={await record_miss(notice_id, person.id, person.name, :no_answer)}>
      "I got no answer"
    </MenuItem>
    <MenuItem on.click={await record_miss(notice_id, person.id, person.name, :left_message)}>
      "I left a message"
    </MenuItem>
    <hr/>
    <MenuItem on.click={on.edit()}>"Change their number"</MenuItem>
    <MenuItem on.click={Server.corrections.set_paused(notice_id, person.id, not @is_held)}>
      if @is_held { "Resume their calls" } else { "Pause their calls" }
    </MenuItem>
  </Menu>
}
