// A field for choosing several people from the roll.
import locale
import text_search
import widgets/combobox { MultiSelect, Option }
import ../../src/people { Entry }
import ./picks { Picks }

pub view PeoplePicker(label: Str, people: [Entry], edit picks: Picks) {
  <MultiSelect
    aria-label={label}
    placeholder="Type a name"
    chosen={@picks.chosen}
    options={matches(people, @picks.typed)}
    no_options="Nobody else on the roll matches."
    on.mount={@picks.typed = ""}  // A field that comes back is empty.
    on.search={@picks.typed = value}
    on.change={@picks.chosen = value}
  />
}

fn matches(people: [Entry], typed: Str) -> List<Option> {
  var options = people.map(entry => Option { value: entry.id, label: entry.details.name })
  options.retain(option => text_search.contains(option.label, typed))
  locale.sort_by(edit options, option => option.label)
  options
}
