// Whom a typed name may mean.
import text_search { fold }
import unicode { name_key, trim }

// The best comes first. A name is nearly whole if only its accents or its spacing differ.
pub type Fit = whole | nearly_whole | start | inside

// `obstacle` is a sentence that says why they can't be picked.
pub data Candidate { id: Text, name: Text, obstacle: Text? }
pub data Match { person: Candidate, fit: Fit }

// Keeps the given order among equally good matches, except that those who can be picked come first.
pub fn best_first(people: [Candidate], typed: Str) -> List<Match> {
  claim if any person in people { name_key(person.name) == name_key(typed) } {
    result.first() is some(best)
      and best.fit is :whole
      and name_key(best.person.name) == name_key(typed)
  }

  matches = people.filter_map(person => Match { person, fit: try fit_of(person.name, typed) })
  matches.sorted_by(it => (Int(it.fit), it.person.obstacle is not none))
}

fn fit_of(name: Str, typed: Str) -> Fit? {
  if name_key(name) == name_key(typed) { return :whole }
  (folded, wanted) = (plain(name), plain(typed))
  if folded == wanted { return :nearly_whole }
  if folded.starts_with(wanted) { return :start }
  if folded.contains(wanted) { :inside } else { none }
}

// People often leave out macrons, and can't see a doubled or no-break space in a name.
fn plain(text: Str) -> Text {
  fold(trim(text)).replace("\u{a0}", " ").words().list().join(" ")
}

// If the text is the whole name of someone who can't be picked, this says why.
pub fn obstacle_to(matches: [Match]) -> Text? {
  best = try matches.first()
  if best.fit is :whole | :nearly_whole { best.person.obstacle } else { none }
}
