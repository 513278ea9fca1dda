// The tests that rules.stet makes of missed calls, and of whatever else can keep someone from
// being phoned.
part of state

// The last of a recipient's misses, if this change has altered them.
fn new_miss(was: Recipient?, now: Recipient?) -> Miss? {
  misses = try now?.misses
  if misses == (was?.misses else []) { none } else { copy misses.last() }
}

fn State.misses_are_vouched_for(self, before: State, tx: Tx) -> Bool {
  @recipients.all_changes(before.recipients, ((notice_id, person_id), was, now) => {
    (earlier, misses) = (was?.misses else [], now?.misses else [])
    miss = new_miss(was, now) else return misses == earlier
    misses == earlier + [miss]
      and miss.at == tx.now
      and before.may_vouch(tx, notice_id, miss.caller_id, person_id)
  })
}

fn State.misses_fit_their_numbers(self, before: State) -> Bool {
  @recipients.all_changes(before.recipients, ((notice_id, person_id), was, now) => {
    miss = new_miss(was, now) else return true
    if miss.number_version != @number_version(person_id) { return false }
    asking = before.asked.get((notice_id, miss.caller_id, person_id)) else return true
    miss.kind is not :wrong_number or asking.number_version == miss.number_version
  })
}

fn State.misses_are_few(self, before: State) -> Bool {
  @recipients.all_changes(before.recipients, (_, was, now) => {
    miss = new_miss(was, now) else return true
    earlier = was?.misses else []
    earlier.count(it => it.caller_id == miss.caller_id) < 10
      or earlier.all(it => it.caller_id != miss.caller_id or it.at + 15m <= miss.at)
  })
}

fn State.misses_are_noted(self, before: State) -> Bool {
  @recipients.all_changes(before.recipients, ((_, person_id), was, now) => {
    miss = new_miss(was, now) else return true
    @last_missed.get(person_id) == miss.caller_id
      and @rests.get((person_id, miss.caller_id)) == miss.at + 15m
  })
}

fn State.last_missed_is_right(self, before: State, tx: Tx) -> Bool {
  @last_missed.all_changes(before.last_missed, (person_id, _, now) => {
    caller_id = now else return @may_forget_misses(before, tx, person_id)
    @may_note_misses(before, person_id)
      and @has_miss(person_id, miss => miss.caller_id == caller_id)
  })
}

fn State.rests_are_right(self, before: State, tx: Tx) -> Bool {
  @rests.all_changes(before.rests, ((person_id, caller_id), was, now) => {
    until = now
      else return (was is some(end) and end <= tx.now) or @may_forget_misses(before, tx, person_id)
    @may_note_misses(before, person_id)
      and @has_miss(person_id, miss => miss.caller_id == caller_id and miss.at + 15m == until)
  })
}

// A miss from before their number last changed doesn't count.
pub fn State.has_miss(self, person_id: Str, fits: fn(Miss) -> Bool) -> Bool {
  number_version = @number_version(person_id)
  @notices.all().keys().any(id => {
    @recipients.get((id, person_id)) is some(part)
      and part.misses.any(miss => miss.number_version == number_version and fits(miss))
  })
}

// This change records a miss, or undoes a call that had made the misses be forgotten.
fn State.may_note_misses(self, before: State, person_id: Str) -> Bool {
  @open_notice_ids().any(id => {
    (was, now) = (before.recipients.get((id, person_id)), @recipients.get((id, person_id)))
    new_miss(was, now) is not none or (was?.phoned is not none and now?.phoned is none)
  })
}

// They have a new number, or they've heard some news and this change is their word or a caller's.
fn State.may_forget_misses(self, before: State, tx: Tx, person_id: Str) -> Bool {
  if @has_new_number(before, person_id) { return true }
  (user_id, _) = before.people.find(it => it.account, tx.user_id) else return false
  @open_notice_ids().any(id => {
    part = @recipients.get((id, person_id)) else return false
    (part.acknowledged_at is not none or part.phoned is not none)
      and (user_id == person_id or before.may_vouch(tx, id, user_id, person_id))
  })
}

fn State.has_new_number(self, before: State, person_id: Str) -> Bool {
  @phones.get(person_id) != before.phones.get(person_id)
}

fn State.number_edits_are_counted(self, before: State) -> Bool {
  @people.all_changes(before.people, (id, _, _) => @number_edit_is_counted(before, id))
    and @phones.all_changes(before.phones, (id, _, _) => @number_edit_is_counted(before, id))
}

fn State.number_edit_is_counted(self, before: State, person_id: Str) -> Bool {
  was = before.people.get(person_id) else return true
  edits = if @has_new_number(before, person_id) { 1 } else { 0 }
  @number_version(person_id) == was.number_version + edits
}

fn State.holds_are_right(self, before: State, tx: Tx) -> Bool {
  is_leader = tx.role >= Role.leader.rank()
  @recipients.all_changes(before.recipients, ((_, person_id), was, now) => {
    was?.hold == now?.hold or match (was?.hold, now?.hold) {
      (none, some(:wrong_number)) => new_miss(was, now)?.kind == :wrong_number
      (_, some(:wrong_number)) => false
      (some(:wrong_number), none) => is_leader or @has_new_number(before, person_id)
      else => is_leader
    }
  })
}
