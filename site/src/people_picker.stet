// A field for choosing several people from the roll.
import browser
import locale
import unicode
import widgets/combobox { MultiSelect, Option }
import ../../src/people { Entry }
import ./name_search { Candidate }
import ./picks { Picks }

// `people` is the whole roll, since a name that can't be picked mustn't be taken for another.
pub view PeoplePicker(
  label: Str,
  people: [Entry],
  on_notice: Set<Text> = Set(),
  edit picks: Picks,
) {
  live matches = name_search.best_first(candidates(people, on_notice, @picks.chosen), @picks.typed)
  live options = @matches
    .filter(it => it.person.obstacle is none)
    .map(it => Option { value: it.person.id, label: it.person.name })

  // Why Enter has just picked nobody. It takes the list's place, where nothing can cover it.
  var why_not: Text? = none
  var was_arrow = false

  // At any Enter, MultiSelect picks its first option, or closes a list that has none. So this hears
  // each key before it does. Whoever has just used an arrow has chosen for themselves.
  fn screen_key(key: KeyboardEvent) {
    is_plain_enter = key.key == "Enter" and not key.is_composing and not @was_arrow
    @was_arrow = key.key is "ArrowUp" | "ArrowDown"
    @why_not = if is_plain_enter { name_search.obstacle_to(@matches) } else { none }
    if not is_plain_enter { return }

    has_text = not unicode.trim(@picks.typed).is_empty()
    if has_text { open_list() }
    if not has_text or @why_not is not none or @options.is_empty() {
      key.prevent_default()
      key.stop_immediate_propagation()
    }
  }

  <MultiSelect
    aria-label={label}
    placeholder="Type a name"
    chosen={@picks.chosen}
    options={if @why_not is none { @options } else { [] }}
    no_options={@why_not else "Nobody else on the roll matches."}
    on.mount={
      @picks.typed = ""  // A field that comes back is empty.
      element.on_keydown(key => screen_key(key), capture: true)
    }
    on.search={(@picks.typed, @why_not, @was_arrow) = (value, none, false)}
    on.change={@picks.chosen = value}
    on.blur={(@why_not, @was_arrow) = (none, false)}
  />
}

// Escape or leaving the field closes the list, and MultiSelect has no way to open it but a click.
action open_list() {
  overlap if running

  if document.active_element?.as<HTMLElement>() is some(field) { await field.click() }
}

// Gives them in order of name.
fn candidates(people: [Entry], on_notice: Set<Text>, chosen: [Option]) -> List<Candidate> {
  var found = people.map(entry => {
    name = unicode.trim(entry.details.name)
    obstacle: Text? = if entry.standing is :left {
      "{name} has left the club."
    } else if on_notice.has(entry.id) {
      "{name} is already on the notice."
    } else if chosen.any(it => it.value == entry.id) {
      "{name} is already picked."
    } else {
      none
    }

    Candidate { id: entry.id, name, obstacle }
  })

  locale.sort_by(edit found, it => it.name)
  found
}
