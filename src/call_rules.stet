// The tests that rules.stet makes of the callers' lists. These don't use mending.stet's tests or
// its limit, so that one mistake can't be in both.
part of state

// ## What's on a list

fn State.lists_are_short(self, before: State) -> Bool {
  @calls.all_new_values(
    before.calls,
    call => call.caller_id,
    id => @calls.all().to_list().count(entry => entry.1.caller_id == id) <= 3,
  )
}

fn State.lists_are_needed(self) -> Bool {
  @all_calls((person_id, call) => {
    person = @recipients.get((call.notice_id, person_id)) else return false
    person.acknowledged_at is none and person.phoned is none
  })
}

fn State.lists_are_current(self) -> Bool {
  @all_calls((_, call) => @notices.get(call.notice_id) is some(notice) and notice.closed_at is none)
}

fn State.callers_are_willing(self) -> Bool {
  claim if mending_spec.all_calls_are_sound(self) { result }

  @all_calls((_, call) => {
    caller = @recipients.get((call.notice_id, call.caller_id)) else return false
    caller.acknowledged_at is not none and caller.help is :offered
  })
}

// There are at most three calls for each volunteer, so it's cheap to test them all.
fn State.all_calls(self, is_right: fn(Text, Call) -> Bool) -> Bool {
  @calls.all().to_list().all(((person_id, call)) => is_right(person_id, call))
}

// ## Who may change one

fn State.lists_are_untouched(self, before: State) -> Bool {
  @calls.all_changes(before.calls, (_, _, _) => false)
    and @asked.all_changes(before.asked, (_, _, _) => false)
}

// A mutation never sets a caller's time. It ends it, and `mend` starts another.
fn State.times_are_rightly_ended(self, before: State, tx: Tx) -> Bool {
  is_start = @starts != before.starts
  @record_by.all_changes(before.record_by, (caller_id, _, now) => {
    now is none
      and (is_start or before.is_user(tx, caller_id) or before.has_gone_quiet(caller_id, tx.now))
  })
}

fn State.is_fresh_start(self, before: State, tx: Tx) -> Bool {
  tx.user_id == ""
    and @recipients.all_changes(before.recipients, (_, _, _) => false)
    and @all_are_due_at(tx.now + 20m)
}

fn State.all_are_due_at(self, due: Moment) -> Bool {
  claim result == every id: Text { @record_by.row(id) is none or @record_by.row(id) == due }

  @record_by.all().to_list().all(((_, time)) => time == due)
}

fn State.offers_are_rightly_ended(self, before: State, tx: Tx) -> Bool {
  @recipients.all_changes(before.recipients, ((_, caller_id), was, now) => {
    help = now?.help else return true
    help == (was?.help else :not_offered) or match help {
      :offered => true
      :not_offered => false
      :handed_back => before.is_user(tx, caller_id)
      :went_quiet => before.has_gone_quiet(caller_id, tx.now)
    }
  })
}

fn State.has_gone_quiet(self, caller_id: Str, now: Moment) -> Bool {
  @record_by.get(caller_id) is some(time) and time <= now
}

fn State.offers_end_together(self, before: State) -> Bool {
  @recipients.all_changes(before.recipients, ((_, caller_id), was, now) => {
    was?.help != :offered
      or now?.help == :offered
      or @open_notice_ids().all(id => @recipients.get((id, caller_id))?.help != :offered)
  })
}

// ## Who is there to take a call

fn State.check_ins_are_right(self, before: State, tx: Tx) -> Bool {
  @ready_until.all_changes(before.ready_until, (person_id, was, now) => {
    until = now else return was is some(end) and end <= tx.now
    until == tx.now + 10m and before.is_user(tx, person_id)
  })
}

fn State.new_callers_are_there(self, before: State, now: Moment) -> Bool {
  @calls.all_changes(before.calls, (_, _, given) => {
    call = given else return true
    (@ready_until.get(call.caller_id) is some(until) and now < until)
      or before.is_calling(call.caller_id)
  })
}

fn State.is_calling(self, caller_id: Text) -> Bool {
  claim result == mending_spec.has_calls(self, caller_id)

  @calls.all().values().map(call => call.caller_id).has(caller_id)
}

fn State.asking_waits_for_check_in(self, before: State, now: Moment) -> Bool {
  @first_wanted.all_changes(before.first_wanted, (person_id, was, _) => {
    was is none or @ready_until.get(person_id) == now + 10m
  })
}
