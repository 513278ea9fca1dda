// The notice board as one person sees it, and how they answer a notice.
import server/backend { Tx, User }
import ./access
import ./news { News }
import ./state { Recipient, State }

// A notice, with the viewer's own part in it.
pub data Card { news: News, has_acknowledged: Bool }

// Gives what the viewer has yet to acknowledge first, and otherwise the newest first.
export query cards(user: User, db: State) -> List<Card> {
  viewer = access.viewer(db, user)
  found = access.notice_ids(db, viewer).map(id => Card {
    news: news.describe(db, viewer, id),
    has_acknowledged: db.recipients.get((id, viewer.id))?.acknowledged_at is not none,
  })

  found.reversed().sorted_by(card => card.has_acknowledged)
}

// A leader can acknowledge a notice that wasn't sent to them, which adds them to it.
export mutation acknowledge(user: User, edit db: State, edit tx: Tx, notice_id: Text) {
  viewer = access.viewer(db, user)
  _ = access.notice(db, viewer, notice_id)
  var recipient = db.recipients.get((notice_id, viewer.id)) else Recipient {}
  recipient.acknowledged_at = recipient.acknowledged_at else tx.now
  db.recipients.put((notice_id, viewer.id), recipient)
}
