// What the scenes about mail share.
import server/scenarios { Checkpoint, OutgoingCall, checkpoint, wait }

// The mail that has arrived since it was last read.
pub data Postbox { since: Checkpoint, began_at: Moment }

// Leaves out the invitations and the notices' own mail, which are sent as a scene is set up.
pub fn Postbox.new() -> Postbox {
  began_at = Clock.now()
  wait(2s)
  Postbox { since: checkpoint(), began_at }
}

// Waits until this long after the scene was set up.
pub fn Postbox.wait_until(self, time: Duration) { wait(@began_at + time - Clock.now()) }

pub fn Postbox.take_all(edit self) -> List<OutgoingCall> {
  replace(edit @since, checkpoint()).outgoing_calls("MAIL")
}

// Gives each mail as "ann: Its subject".
pub fn Postbox.take_subjects(edit self) -> List<Text> {
  @take_all().map(letter => "{reader_of(letter)}: {letter.header("subject")}").sorted()
}

pub fn reader_of(letter: OutgoingCall) -> Text { letter.text["MAIL ".size..].cut('@').0 }

pub fn Postbox.mail_by(edit self, time: Duration) -> List<Text> {
  @wait_until(time)
  @take_subjects()
}

// Gives the mail that arrives within five seconds of this time, and expects none before that.
pub fn Postbox.mail_at(edit self, time: Duration) -> List<Text> {
  expect @mail_by(time - 5s) == []
  @mail_by(time + 5s)
}

// Gives the mail that comes of what has just been done.
pub fn Postbox.mail_now(edit self) -> List<Text> {
  wait(5s)
  @take_subjects()
}
