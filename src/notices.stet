// Posting news, and the board that shows it.
import server/backend { Staff, Tx, User }
import ./access
import ./roll
import ./state { Headline, Message, Notice, State }

pub data News { key id: Text, headline: Text, message: Text, author: Text, posted_at: Moment }

// Gives the newest first.
export query board(_: User, db: State) -> List<News> {
  db.notices.all().reversed().map(row => {
    Notice { headline, message, author_id, posted_at } = row.value()
    News { id: row.key(), headline, message, author: roll.name_of(db, author_id), posted_at }
  })
}

export mutation post(
  staff: Staff,
  edit db: State,
  edit tx: Tx,
  headline: Headline,
  message: Message,
) {
  db.notices.insert(tx.new_id(), Notice {
    headline,
    message,
    author_id: access.leader(db, staff).id,
    posted_at: tx.now,
  })
}
