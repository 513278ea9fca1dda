// The rules that the store tests after every change, whichever mutation or timer made it. If one
// is broken, nothing is saved. One that's followed by `proved require` is also proved never to be.
part of state

pub State is saved_state.Stored {
  keeps_members = true
  keeps_jobs = true
  staff_role = Role.leader.rank()  // The lowest rank for an export that takes `Staff`.

  // `rules` can't tell a mutation's edits from those of `mend`, so these two are tested before it.
  fn add_to_change(before: State, edit after: State, edit tx: Tx) {
    kept_lists = tx.keeps_rule(
      "nobody picks their own calls, or anyone else's",
      after.lists_are_untouched(before),
    )
    proved require kept_lists

    kept_times = tx.keeps_rule(
      "no other person restarts your 20 minutes",
      after.times_are_rightly_ended(before, tx),
    )
    proved require kept_times

    mending.mend(edit after, tx.members, tx.now)
    watching.keep_watch(edit after, edit tx)
    volunteer_mail.ask_the_wanted(edit after, edit tx)
  }

  fn rules(before: State, after: State, edit tx: Tx) {
    // A new table won't compile until it's listed here.
    State {
      people,
      phones,
      notices,
      recipients,
      calls: _,
      record_by: _,
      ready_until: _,
      first_wanted: _,
      starts,
      asked: _,
      last_missed: _,
      rests: _,
      watches: _,
      replies,
    } = after

    is_leader = tx.role >= Role.leader.rank()

    only_own_details = people.all_changes(before.people, (id, _, _) => after.is_user(tx, id))
      and phones.all_changes(before.phones, (id, _, _) => after.is_user(tx, id))
    kept_details =
      tx.keeps_rule("only a leader changes someone else's details", is_leader or only_own_details)
    proved require kept_details

    only_renamed = people.all_changes(before.people, (_, was, now) => {
      was is none or (was?.account_id == now?.account_id and was?.has_left == now?.has_left)
    })

    kept_accounts = tx.keeps_rule(
      "only a leader gives out accounts, or says who has left",
      is_leader or only_renamed,
    )
    proved require kept_accounts

    nobody_removed = people.all_changes(before.people, (_, _, now) => now is not none)
    kept_people = tx.keeps_rule("nobody is removed from the roll", nobody_removed)
    proved require kept_people

    // This isn't a unique index, since a roll that was saved without this rule has to load.
    no_namesakes = people.all_new_values(
      before.people,
      person => unicode.name_key(person.name),
      key => people.all().values().count(person => unicode.name_key(person.name) == key) == 1,
    )

    tx.guard_rule("nobody is given a name that's already on the roll", no_namesakes)

    kept_versions =
      tx.keeps_rule("every edit to a number is counted", after.number_edits_are_counted(before))
    proved require kept_versions

    by_leader = notices.all_changes(before.notices, (_, _, _) => is_leader)
    kept_by_leader = tx.keeps_rule("only a leader posts or closes a notice", by_leader)
    proved require kept_by_leader

    same_words = notices.all_changes(before.notices, (_, was, now) => {
      earlier = was else return true
      now is some(later) and later == Notice { ..earlier, closed_at: later.closed_at }
    })

    kept_words = tx.keeps_rule("a notice's words never change", same_words)
    proved require kept_words

    stays_closed = notices.all_old_rows(before.notices, notice => notice.closed_at is none)
    kept_closed = tx.keeps_rule("a closed notice is never reopened", stays_closed)
    proved require kept_closed

    only_while_open = recipients.all_changes(before.recipients, (key, _, _) => after.is_open(key.0))
      and replies.all_changes(before.replies, (key, _, _) => after.is_open(key.0))
    kept_record = tx.keeps_rule("a notice's record only changes while it's open", only_while_open)
    proved require kept_record

    // Being on a notice is what lets a member read it.
    added_by_leader =
      recipients.all_changes(before.recipients, (_, was, _) => was is not none or is_leader)
    kept_audience = tx.keeps_rule("only a leader adds someone to a notice", added_by_leader)
    proved require kept_audience

    nobody_dropped = recipients.all_changes(before.recipients, (_, _, now) => now is not none)
    kept_recipients = tx.keeps_rule("nobody is dropped from a notice", nobody_dropped)
    proved require kept_recipients

    own_word = recipients.all_changes(before.recipients, (key, was, now) => {
      was?.acknowledged_at == now?.acknowledged_at or after.is_user(tx, key.1)
    })

    kept_own_word = tx.keeps_rule("only you can acknowledge for yourself", own_word)
    proved require kept_own_word

    stays_acknowledged = recipients.all_changes(before.recipients, (_, was, now) => {
      was?.acknowledged_at is none
        or (now?.acknowledged_at == was?.acknowledged_at and now?.phoned == was?.phoned)
    })

    kept_acknowledged =
      tx.keeps_rule("once you've acknowledged, how you heard is settled", stays_acknowledged)
    proved require kept_acknowledged

    own_offer = recipients.all_changes(before.recipients, (key, was, now) => {
      now?.help != :offered or was?.help == :offered or after.is_user(tx, key.1)
    })

    kept_own_offer = tx.keeps_rule("only you can offer your help", own_offer)
    proved require kept_own_offer

    kept_offers = tx.keeps_rule(
      "your offer only ends if you hand back or go quiet",
      after.offers_are_rightly_ended(before, tx),
    )
    proved require kept_offers

    kept_check_ins = tx.keeps_rule(
      "only you can check in, and that lasts 10 minutes",
      after.check_ins_are_right(before, tx),
    )
    proved require kept_check_ins

    kept_presence = tx.keeps_rule(
      "nobody with an empty list is given a call unless they've just checked in",
      after.new_callers_are_there(before, tx.now),
    )
    proved require kept_presence

    kept_one_mail = tx.keeps_rule(
      "a volunteer is only asked again once they've checked in",
      after.asking_waits_for_check_in(before, tx.now),
    )
    proved require kept_one_mail

    kept_start = tx.keeps_rule(
      "a start keeps every offer, and gives every caller a fresh 20 minutes",
      starts == before.starts or after.is_fresh_start(before, tx),
    )
    proved require kept_start

    kept_stopping = tx.keeps_rule(
      "a caller who stops does so on every open notice",
      after.offers_end_together(before),
    )
    proved require kept_stopping

    vouched_for = recipients.all_changes(before.recipients, (key, was, now) => {
      call = now?.phoned else return true
      was?.phoned == call or before.may_vouch(tx, key.0, call.caller_id, key.1)
    })

    kept_vouched = tx.keeps_rule("you only count as phoned on your caller's word", vouched_for)
    proved require kept_vouched

    rightly_undone = recipients.all_changes(before.recipients, (_, was, now) => {
      call = was?.phoned else return true
      now?.phoned == call or is_leader or before.is_user(tx, call.caller_id)
    })

    kept_undoing = tx.keeps_rule("only its caller or a leader undoes a call", rightly_undone)
    proved require kept_undoing

    kept_misses = tx.keeps_rule(
      "a missed call is recorded by its caller, and never changed",
      after.misses_are_vouched_for(before, tx),
    )
    proved require kept_misses

    kept_numbers = tx.keeps_rule(
      "a miss on an old number isn't put down to a new one",
      after.misses_fit_their_numbers(before),
    )
    proved require kept_numbers

    kept_few_misses = tx.keeps_rule(
      "after 10 missed calls to one person, a member's are 15 minutes apart",
      is_leader or after.misses_are_few(before),
    )
    proved require kept_few_misses

    kept_handing_on =
      tx.keeps_rule("every missed call counts against its caller", after.misses_are_noted(before))
    proved require kept_handing_on

    kept_last_missed = tx.keeps_rule(
      "who last missed someone follows the record",
      after.last_missed_is_right(before, tx),
    )
    proved require kept_last_missed

    kept_rests =
      tx.keeps_rule("a caller's 15 minutes follow the record", after.rests_are_right(before, tx))
    proved require kept_rests

    kept_holds = tx.keeps_rule(
      "only a leader or a wrong number stops someone's calls",
      after.holds_are_right(before, tx),
    )
    proved require kept_holds

    kept_signed = tx.keeps_rule(
      "a reply is your own, or names the caller who took it",
      after.replies_are_signed(before, tx),
    )
    proved require kept_signed

    kept_few_replies = tx.keeps_rule(
      "a member writes at most 10 replies for one person on a notice",
      is_leader or after.replies_are_few(before, tx),
    )
    proved require kept_few_replies

    kept_replies =
      tx.keeps_rule("a reply is never changed", replies.all_old_rows(before.replies, _ => false))
    proved require kept_replies
  }

  fn invariants(before: State, after: State, edit checks: saved_state.Checks) {
    kept_short =
      checks.keeps_rule("nobody has more than three people to call", after.lists_are_short(before))
    proved require kept_short

    kept_needed =
      checks.keeps_rule("nobody is on a list for news that they've heard", after.lists_are_needed())
    proved require kept_needed

    kept_current =
      checks.keeps_rule("nobody is on a list for a notice that's closed", after.lists_are_current())
    proved require kept_current

    kept_willing =
      checks.keeps_rule("only an informed volunteer has calls", after.callers_are_willing())
    proved require kept_willing
  }
}

// Whether the change is being made by this person.
fn State.is_user(self, tx: Tx, person_id: Str) -> Bool {
  @people.get(person_id)?.account_id == some(tx.user_id)
}

fn State.is_open(self, notice_id: Str) -> Bool {
  @notices.get(notice_id) is some(notice) and notice.closed_at is none
}

fn State.may_vouch(self, tx: Tx, notice_id: Str, caller_id: Str, person_id: Str) -> Bool {
  @is_user(tx, caller_id)
    and @recipients.get((notice_id, caller_id))?.acknowledged_at is not none
    and (tx.role >= Role.leader.rank() or @asked.has((notice_id, caller_id, person_id)))
}

fn State.replies_are_signed(self, before: State, tx: Tx) -> Bool {
  @replies.all_changes(before.replies, ((notice_id, person_id, _), _, now) => {
    stored = now else return true
    reply = stored.read(private_rows.read_as(person_id)) else return false
    match reply.taken_by {
      some(caller_id) => before.may_vouch(tx, notice_id, caller_id, person_id)
      none => before.is_user(tx, person_id)
    }
  })
}

// Only the replies that this change touches are tested, since those that are over the limit stay.
fn State.replies_are_few(self, before: State, tx: Tx) -> Bool {
  @replies.all_changes(before.replies, ((notice_id, person_id, _), _, _) => {
    (writer_id, _) = before.people.find(it => it.account, tx.user_id) else return false
    @replies.count_by(it => it.writer, (notice_id, person_id, writer_id)) <= 10
  })
}
