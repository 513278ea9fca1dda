// People who share a phone, and so may all be reached by one call.
import server/private_rows
import ../share/phone { digits_of }
import ./access { Viewer }
import ./recording_spec { matched_digits }
import ./roll { NamedPerson }
import ./state { State }

// Two or more people at one number, who haven't heard and whom the viewer may record.
pub data Household { people: List<NamedPerson> }

pub fn on_notice(db: State, viewer: Viewer, notice_id: Str) -> List<Household> {
  grouped_ids(db, viewer, notice_id)
    .map(ids => Household { people: ids.map(id => roll.with_name(db, id)) })
}

// The ids of the unreached who share a phone, with a list for each phone. This reads numbers that
// the viewer may no longer see, so that it works when someone rings back, and gives none of them
// out.
fn grouped_ids(db: State, viewer: Viewer, notice_id: Str) -> List<List<Text>> {
  claim every ids in result {
    any digits: Text {
      ids.all(id => matched_digits(db, viewer.id, viewer.is_leader, notice_id, id) == digits)
    }
  }

  claim every pair: (Text, Text) {
    first = matched_digits(db, viewer.id, viewer.is_leader, notice_id, pair.0)
    second = matched_digits(db, viewer.id, viewer.is_leader, notice_id, pair.1)
    if pair.0 != pair.1 and first is not none and first == second {
      result.any(ids => ids.has(pair.0) and ids.has(pair.1))
    }
  }

  person_ids = access.with_known_numbers(db, viewer, notice_id)
  var numbers = List<(Text, Text)>()
  for done, id in person_ids {
    invariant every pair: (Text, Text) {
      numbers.has(pair)
        == (person_ids[..done].has(pair.0)
          and matched_digits(db, viewer.id, viewer.is_leader, notice_id, pair.0) == pair.1)
    }

    part = db.recipients.get((notice_id, id)) else continue
    if part.has_heard() { continue }
    stored = db.phones.get(id) else continue
    number = stored.read(private_rows.read_as(id)) else continue
    numbers.push((id, digits_of(number)))
  }

  prove every pair: (Text, Text) {
    numbers.has(pair)
      == (matched_digits(db, viewer.id, viewer.is_leader, notice_id, pair.0) == pair.1)
  }

  prove every id: Text {
    if matched_digits(db, viewer.id, viewer.is_leader, notice_id, id) is some(digits) {
      numbers.has((id, digits))
    }
  }

  sharing(numbers)
}

// Takes each person's id and number, and groups the ids of those whose number isn't theirs alone.
fn sharing(numbers: [(Text, Text)]) -> List<List<Text>> {
  claim every ids in result {
    any digits: Text { ids.all(id => numbers.has((id, digits))) }
  }

  claim every a in numbers {
    every b in numbers {
      if a.0 != b.0 and a.1 == b.1 { result.any(ids => ids.has(a.0) and ids.has(b.0)) }
    }
  }

  var by_number = Map<Text, List<Text>>()
  for done, (id, digits) in numbers {
    invariant every pair: (Text, Text) {
      (by_number.get(pair.1) is some(ids) and ids.has(pair.0)) == numbers[..done].has(pair)
    }

    by_number.get_or_insert(digits, []).push(id)
  }

  prove every digits, ids in by_number { ids.all(id => numbers.has((id, digits))) }
  by_number.values().filter(ids => ids.size > 1)
}
