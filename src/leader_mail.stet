// The emails that tell a leader how a notice is going. watching.stet says when each is due.
import json { Json }
import server/backend { Tx }
import server/jobs
import server/mail
import server/members { Members }
import server/private_rows
import server/rules
import ../share/limits { stopped_wait }
import ./access
import ./mailing
import ./mail_settings { Mailer }
import ./roll
import ./state { database, State }
import ./watching

// A spell is known by when it began.
pub type Topic = stopped(since: Moment) | overdue | all_heard(since: Moment) | not_all_heard

Topic is Json { is_saved = true }

data Report { notice_id: Text, reader_id: Text, topic: Topic }

Report is Json { is_saved = true }

data Reports {}

Reports is jobs.Queue {
  name = "leaders"
  Value = Report
}

pub fn queue(edit tx: Tx, notice_id: Str, reader_id: Str, topic: Topic) {
  // An owner's mails go one at a time, so a correction can't overtake what it corrects.
  Reports {}.add(edit tx, "{notice_id} {reader_id}", Report { notice_id, reader_id, topic })
}

// Sends the reports until the server stops.
pub fn send_all(mailer: Mailer) {
  Reports {}.run(database, :exact, job => send(mailer, job), save, options: mailing.urgent)
}

type Outcome = sent | dropped

fn send(mailer: Mailer, job: jobs.Job<Report>) -> Outcome {
  // It can't give a number or a reply. The exception is a rule that every change is tested by.
  claim never uses private_rows.read_as except [state.State.replies_are_signed]

  (db, report) = (database.state(), job.value)
  if not is_current(db, database.members(), report) { return :dropped }
  body = text(db, mailer.site_url, report)
  email = mailing.email_to(report.reader_id, mailer, subject(report.topic), body)
    else panic("a leader has an account")

  was_told = is_told(db, report)
  verdict = mail.try_send_smtp_if(mailer.relay, job.idempotency_key, email, () => confirm(report))

  // If the relay refused it, a note that this try made is wrong. After any other failure the mail
  // may have gone. Nothing else can have made the note, since an owner's mails go one at a time.
  is_refused = verdict is :retry(_) | :busy(_)
  if is_refused and not was_told and is_told(database.state(), report) { forget_told(report) }
  jobs.require_sent(verdict)
  :sent
}

// Says whether the mail should still go, just before its last line is sent. "Everyone has heard" is
// noted in the same change, so that neither a crash nor an undo can come between the two unnoticed.
fn confirm(report: Report) -> Bool {
  if report.topic is not :all_heard(_) {
    return is_current(database.state(), database.members(), report)
  }

  database.change(rules.no_caller(), (db, tx) => {
    if not is_current(db, tx.members, report) { return false }
    _ = db.watches.update(report.notice_id, watch => { watch.told.add(report.reader_id) })
    true
  })
}

fn is_told(db: State, report: Report) -> Bool {
  db.watches.get(report.notice_id) is some(watch) and watch.told.has(report.reader_id)
}

fn forget_told(report: Report) {
  database.change(rules.no_caller(), (db, _) => {
    _ = db.watches.update(report.notice_id, watch => { watch.told.swap_remove(report.reader_id) })
  })
}

// A leader whose correction is dropped still thinks that everyone has heard.
fn save(edit db: State, edit _tx: Tx, report: Report, outcome: Outcome) {
  if outcome is :dropped and report.topic is :not_all_heard {
    _ = db.watches.update(report.notice_id, watch => { watch.owed.add(report.reader_id) })
  }
}

fn is_current(db: State, accounts: Members, report: Report) -> Bool {
  watch = db.watches.get(report.notice_id) else return false
  access.is_leader(db, accounts, report.reader_id) and match report.topic {
    :stopped(since) => watch.stage is :stopped and watch.since == since
    :all_heard(since) => watch.stage is :all_heard and watch.since == since
    :overdue | :not_all_heard => watch.stage is not :all_heard
  }
}

// ## The words

table subject(topic: Topic) -> Str {
  :stopped(_)    => "Calls have stopped"
  :overdue       => "Overdue"
  :all_heard(_)  => "Everyone has heard"
  :not_all_heard => "Not everyone has heard"
}

fn explanation(topic: Topic) -> Text {
  match topic {
    :stopped(_) =>
      "Nobody has had a call to make about this for {stopped_wait.ms() / 60_000} minutes or more."
    :overdue => "The deadline has passed, and not everyone has heard."
    :all_heard(_) => "There's nobody left to phone about this."
    :not_all_heard =>
      "It seemed that everyone had heard, but a call has been undone or someone has been added."
  }
}

const max_names = 10

fn text(db: State, site_url: Href, report: Report) -> Text {
  id = report.notice_id
  headline = db.notices.get(id)?.headline else panic("a notice is never removed")
  unreached = watching.unreached_ids(db, id)
    .sorted_by(person_id => not watching.is_to_be_phoned(db, id, person_id))
  total = db.recipients.count_under(id)
  var tally: Text = "{total - unreached.size} of {total} have heard."
  if not unreached.is_empty() { tally.add(" Still to reach:") }
  for person_id in unreached[..min(unreached.size, max_names)] {
    tally.add("\n- {roll.name_of(db, person_id)}")
  }

  if unreached.size > max_names { tally.add("\nand {unreached.size - max_names} more") }
  link: Href = "{site_url}/notices/{id}"
  "{headline}\n\n{explanation(report.topic)}\n\n{tally}\n\nSee how things stand:\n{link}\n"
}
