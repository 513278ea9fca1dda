// Who is standing by, and what a leader is to be told, in the terms that the claims use. None of
// this runs. It's written apart from the code on purpose, so that one slip can't change both.
import ./mending_spec { awaits_call, has_calls, is_open, is_willing }
import ./recording_spec { is_unreached }
import ./state { Stage, State, Watch }

pub spec fn has_offered(db: State, notice_id: Text, caller_id: Text) -> Bool {
  is_open(db, notice_id) and db.recipients.row((notice_id, caller_id))?.help == :offered
}

pub spec fn stands_by(db: State, id: Text, now: Moment) -> Bool {
  (any notice_id: Text { has_offered(db, notice_id, id) })
    and db.people.row(id)?.has_left == false
    and not has_calls(db, id)
    and not (db.ready_until.row(id) is some(until) and until > now)
}

pub spec fn is_waiting(db: State, notice_id: Text, person_id: Text) -> Bool {
  awaits_call(db, notice_id, person_id) and db.calls.row(person_id) is none
}

// Only the want of a check-in keeps them from being free for someone who is waiting.
pub spec fn is_wanted(db: State, id: Text, now: Moment) -> Bool {
  stands_by(db, id, now) and any notice_id: Text {
    any person_id: Text {
      is_waiting(db, notice_id, person_id) and is_willing(db, notice_id, id, person_id)
    }
  }
}

pub spec fn all_have_heard(db: State, notice_id: Text) -> Bool {
  every id: Text { not is_unreached(db, notice_id, id) }
}

spec fn is_counted(db: State, notice_id: Text, id: Text) -> Bool {
  is_unreached(db, notice_id, id)
    and db.recipients.row((notice_id, id))?.hold != :paused
    and db.people.row(id)?.has_left == false
}

pub spec fn is_at_stage(db: State, notice_id: Text, stage: Stage) -> Bool {
  have_stopped = (any id: Text { is_counted(db, notice_id, id) })
    and (every id: Text {
      not is_counted(db, notice_id, id) or db.calls.row(id) is none
    })

  (stage is :all_heard) == all_have_heard(db, notice_id) and (stage is :stopped) == have_stopped
}

// `db` has the watch as it was. A spell that goes on keeps its time, so it isn't reported twice.
pub spec fn is_kept_up(db: State, notice_id: Text, watch: Watch, now: Moment) -> Bool {
  was = db.watches.row(notice_id)
  is_at_stage(db, notice_id, watch.stage)
    and (if watch.stage is :all_heard { watch.overdue_at is none } else { watch.told.is_empty() })
    and if was is some(earlier) and earlier.stage == watch.stage {
      watch.since == earlier.since and watch.report_at == earlier.report_at
    } else {
      watch.since == now and match watch.stage {
        :under_way => watch.report_at is none
        :stopped => watch.report_at == now + 20m
        :all_heard => watch.report_at == now + 2m
      }
    }
}
