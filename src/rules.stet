// The rules that the store tests after every change, whichever mutation or timer made it. If one
// is broken, nothing is saved. One that's followed by `proved require` is also proved never to be.
part of state

pub State is saved_state.Stored {
  keeps_members = true
  keeps_jobs = true
  staff_role = Role.leader.rank()  // The lowest rank for an export that takes `Staff`.

  fn add_to_change(_before: State, edit after: State, edit tx: Tx) {
    mending.mend(edit after, tx.now)
  }

  fn rules(before: State, after: State, edit tx: Tx) {
    // A new table won't compile until it's listed here.
    State { people, phones, notices, recipients, calls: _, asked: _ } = after
    is_leader = tx.role >= Role.leader.rank()

    only_own_details = people.all_changes(before.people, (id, _, _) => after.is_user(tx, id))
      and phones.all_changes(before.phones, (id, _, _) => after.is_user(tx, id))
    tx.guard_rule("only a leader changes someone else's details", is_leader or only_own_details)

    only_renamed = people.all_changes(before.people, (_, was, now) => {
      was is none or (was?.account_id == now?.account_id and was?.has_left == now?.has_left)
    })

    tx.guard_rule(
      "only a leader gives out accounts, or says who has left",
      is_leader or only_renamed,
    )

    nobody_removed = people.all_changes(before.people, (_, _, now) => now is not none)
    kept_people = tx.keeps_rule("nobody is removed from the roll", nobody_removed)
    proved require kept_people

    by_leader = notices.all_changes(before.notices, (_, _, _) => is_leader)
    kept_by_leader = tx.keeps_rule("only a leader posts a notice", by_leader)
    proved require kept_by_leader

    same_words = notices.all_old_rows(before.notices, _ => false)
    kept_words = tx.keeps_rule("a notice's words never change", same_words)
    proved require kept_words

    nobody_dropped = recipients.all_changes(before.recipients, (_, _, now) => now is not none)
    kept_recipients = tx.keeps_rule("nobody is dropped from a notice", nobody_dropped)
    proved require kept_recipients

    own_word = recipients.all_changes(before.recipients, (key, was, now) => {
      was?.acknowledged_at == now?.acknowledged_at or after.is_user(tx, key.1)
    })

    kept_own_word = tx.keeps_rule("only you can acknowledge for yourself", own_word)
    proved require kept_own_word
  }

  // These are about the callers' lists as they stand. They don't use mending.stet's tests, so that
  // a mistake there can't be in both.
  fn invariants(before: State, after: State, edit checks: saved_state.Checks) {
    at_most_three = after.calls.all_new_values(
      before.calls,
      call => call.caller_id,
      caller_id => { after.calls.count_by(it => it.caller, caller_id) <= 3 },
    )
    checks.guard_rule("nobody has more than three people to call", at_most_three)

    only_unheard = after.all_calls((person_id, call) => {
      after.recipients.get((call.notice_id, person_id)) is some(person)
        and person.acknowledged_at is none
    })

    checks.guard_rule("nobody is on a list for news that they've heard", only_unheard)

    only_volunteers = after.all_calls((_, call) => {
      after.recipients.get((call.notice_id, call.caller_id)) is some(caller)
        and caller.acknowledged_at is not none
        and caller.help is :offered
    })

    checks.guard_rule("only an informed volunteer has calls", only_volunteers)
  }
}

// Whether the change is being made by this person.
fn State.is_user(self, tx: Tx, person_id: Str) -> Bool {
  @people.get(person_id)?.account_id == some(tx.user_id)
}

// There are at most three calls for each volunteer, so it's cheap to test them all.
fn State.all_calls(self, is_right: fn(Text, Call) -> Bool) -> Bool {
  @calls.all().to_list().all(((person_id, call)) => is_right(person_id, call))
}
