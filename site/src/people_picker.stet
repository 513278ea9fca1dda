// A field for choosing several people from the roll.
import locale
import text_search
import widgets/combobox { MultiSelect, Option }
import ../../src/people { Entry }

pub view PeoplePicker(label: Str, people: [Entry], edit chosen: List<Option>) {
  var typed = ""

  <MultiSelect
    aria-label={label}
    placeholder="Type a name"
    chosen={@chosen}
    options={matches(people, @typed)}
    no_options="Nobody else on the roll matches."
    on.search={@typed = value}
    on.change={@chosen = value}
  />
}

fn matches(people: [Entry], typed: Str) -> List<Option> {
  var options = people.map(entry => Option { value: entry.id, label: entry.details.name })
  options.retain(option => text_search.contains(option.label, typed))
  locale.sort_by(edit options, option => option.label)
  options
}
