// "Can you make a call?", the email to a volunteer who is standing by while someone waits.
import json { Json }
import server/backend { Tx }
import server/jobs
import server/mail
import server/private_rows
import ./mailing
import ./mail_settings { Mailer }
import ./readiness
import ./state { database, State }
import ./watching_spec { is_wanted }

data Request { caller_id: Text, wanted_at: Moment }

Request is Json { is_saved = true }

data Requests {}

Requests is jobs.Queue {
  name = "volunteers"
  Value = Request
}

// This runs as part of every change, once the calls have been shared out.
pub fn ask_the_wanted(edit db: State, edit tx: Tx) {
  claim every id: Text {
    was = (old db).first_wanted.row(id)
    db.first_wanted.row(id)
      == if was is none and is_wanted(old db, id, tx.now) { some(tx.now) } else { was }
  }

  wanted_ids = readiness.wanted_ids(db, tx.now)
  for done, caller_id in wanted_ids {
    invariant every id: Text {
      was = (old db).first_wanted.row(id)
      db.first_wanted.row(id)
        == if was is none and wanted_ids[..done].has(id) { some(tx.now) } else { was }
    }

    if db.first_wanted.has(caller_id) { continue }
    db.first_wanted.put(caller_id, tx.now)
    Requests {}.add(edit tx, caller_id, Request { caller_id, wanted_at: tx.now })
  }
}

// Sends the requests until the server stops.
pub fn send_all(mailer: Mailer) {
  Requests {}.run_calls(database, :exact, job => send(mailer, job), options: mailing.urgent)
}

// The text leaves out even the headline, which could name someone who is to be phoned.
fn send(mailer: Mailer, job: jobs.Job<Request>) {
  claim never uses private_rows.read_as  // so it can't give a number or a reply

  if not is_current(job.value) { return }
  text = """
    You offered to make calls, and someone is waiting for one.

    If you can ring them now, open the board and press "I'm ready":
    {mailer.site_url}

    """

  email = mailing.email_to(job.value.caller_id, mailer, "Can you make a call?", text) else return
  jobs.require_sent(
    mail.try_send_smtp_if(mailer.relay, job.idempotency_key, email, () => is_current(job.value))
  )
}

// If they've checked in since and are wanted again, that has a request of its own.
fn is_current(request: Request) -> Bool {
  db = database.state()
  db.first_wanted.get(request.caller_id) == request.wanted_at
    and readiness.of(db, request.caller_id, Clock.now()) is :wanted
}
