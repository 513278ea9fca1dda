// The email that tells members there's news on the board. Being sent it doesn't count as hearing.
import json { Json }
import server/backend { Tx }
import server/jobs
import server/mail
import ./mailing
import ./mail_settings { Mailer }
import ./roll
import ./state { database, State }

data Letter { notice_id: Text, person_id: Text }

Letter is Json { is_saved = true }

data Letters {}

Letters is jobs.Queue {
  name = "news"
  Value = Letter
}

pub fn queue(db: State, edit tx: Tx, notice_id: Str, person_id: Str) {
  if db.people.get(person_id)?.account_id is none { return }
  Letters {}.add(edit tx, notice_id, Letter { notice_id, person_id })
}

// Sends the letters until the server stops.
pub fn send_all(mailer: Mailer) {
  Letters {}.run_calls(database, :one_peer, job => send(mailer, job))
}

// A letter that has been held up, as by an outage, is dropped once its news is out of date.
fn send(mailer: Mailer, job: jobs.Job<Letter>) {
  db = database.state()
  notice = db.notices.get(job.value.notice_id) else panic("a notice is never removed")
  if notice.closed_at is not none or not db.is_in_club(job.value.person_id) { return }

  text = """
    {notice.message}

    From {roll.name_of(db, notice.author_id)}

    Please let us know that you've seen this, so that nobody has to phone you:
    {mailer.site_url}

    """

  subject = notice.headline.words().list().join(" ")
  email = mailing.email_to(job.value.person_id, mailer, subject, text) else return
  jobs.require_sent(mail.try_send_smtp(mailer.relay, job.idempotency_key, email))
}
