// A field for choosing several people from the roll.
import browser
import locale
import unicode
import widgets/combobox { MultiSelect, Option }
import ../../src/people { Entry }
import ./name_search { Candidate, Match }
import ./picks { Picks }

type LastKey = arrow | refused_enter(why: Text) | other
type Enter = picks_highlighted | picks_first | picks_nobody | refuses(why: Text)

fn what_enter_does(last_key: LastKey, has_text: Bool, matches: [Match]) -> Enter {
  if last_key is :arrow { return :picks_highlighted }  // They've chosen for themselves.
  if name_search.obstacle_to(matches) is some(why) { return :refuses(why) }
  can_pick = has_text and matches.any(it => it.person.obstacle is none)
  if can_pick { :picks_first } else { :picks_nobody }
}

// `people` is the whole roll, since a name that can't be picked mustn't be taken for another.
pub view PeoplePicker(
  label: Str,
  people: [Entry],
  on_notice: Set<Text> = Set(),
  edit picks: Picks,
) {
  live matches = name_search.best_first(candidates(people, on_notice, @picks.chosen), @picks.typed)
  live options = @matches
    .filter(it => it.person.obstacle is none)
    .map(it => Option { value: it.person.id, label: it.person.name })
  live has_text = not unicode.trim(@picks.typed).is_empty()

  // Typing or leaving the field makes this `other`.
  var last_key = LastKey.other

  // This takes the list's place, where nothing can cover it.
  live why_not: Text? = if @last_key is :refused_enter(why) { copy why } else { none }

  // At any Enter, MultiSelect picks its first option, or closes a list that has none. So this hears
  // each key before it does.
  fn screen_key(key: KeyboardEvent) {
    if key.key != "Enter" or key.is_composing {
      @last_key = if key.key is "ArrowUp" | "ArrowDown" { :arrow } else { :other }
      return
    }

    enter = what_enter_does(@last_key, @has_text, @matches)
    @last_key = if enter is :refuses(why) { :refused_enter(why) } else { :other }
    if enter is :picks_highlighted { return }
    if @has_text { open_list() }
    if enter is not :picks_first {
      key.prevent_default()
      key.stop_immediate_propagation()
    }
  }

  <MultiSelect
    aria-label={label}
    placeholder="Type a name"
    chosen={@picks.chosen}
    options={if @why_not is none { @options } else { [] }}
    no_options={@why_not else "Nobody else on the roll matches."}
    on.mount={
      @picks.typed = ""  // A field that comes back is empty.
      element.on_keydown(key => screen_key(key), capture: true)
    }
    on.search={(@picks.typed, @last_key) = (value, :other)}
    on.change={@picks.chosen = value}
    on.blur={@last_key = :other}
  />
}

// Escape or leaving the field closes the list, and MultiSelect has no way to open it but a click.
action open_list() {
  overlap if running

  if document.active_element?.as<HTMLElement>() is some(field) { await field.click() }
}

// Gives them in order of name.
fn candidates(people: [Entry], on_notice: Set<Text>, chosen: [Option]) -> List<Candidate> {
  var found = people.map(entry => {
    name = unicode.trim(entry.details.name)
    obstacle: Text? = if entry.standing is :left {
      "{name} has left the club."
    } else if on_notice.has(entry.id) {
      "{name} is already on the notice."
    } else if chosen.any(it => it.value == entry.id) {
      "{name} is already picked."
    } else {
      none
    }

    Candidate { id: entry.id, name, obstacle }
  })

  locale.sort_by(edit found, it => it.name)
  found
}
