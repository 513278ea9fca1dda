// What a caller records. mending.stet then decides who phones whom next.
import server/backend { Tx, User }
import ./access
import ./replies
import ./state { Phoning, ReplyText, State }

// The person may have heard some other way while the phone was ringing. That stands, and their
// reply is still kept.
export mutation reached(
  user: User,
  edit db: State,
  edit tx: Tx,
  notice_id: Text,
  person_id: Text,
  reply: ReplyText?,
) {
  caller = access.viewer(db, user)
  var recipient = access.person_to_phone(db, caller, notice_id, person_id)
  if not recipient.has_heard() {
    recipient.phoned = Phoning { caller_id: caller.id, at: tx.now }
    db.recipients.put((notice_id, person_id), recipient)
  }

  if reply is some(text) {
    replies.add(edit db, edit tx, notice_id, person_id, text, taken_by: caller.id)
  }
}

// Someone who has to stop can't make calls about another notice either, so this covers them all.
export mutation hand_back(user: User, edit db: State) {
  caller = access.viewer(db, user)
  for notice_id in db.notices.all().keys() {
    var recipient = db.recipients.get((notice_id, caller.id)) else continue
    if recipient.help is not :offered { continue }
    recipient.help = :handed_back
    db.recipients.put((notice_id, caller.id), recipient)
  }
}
