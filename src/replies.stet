// What people say back to the leaders, whether on the page or through a caller.
import server/backend { Tx }
import server/private_rows { Private }
import ./access { Viewer }
import ./recording_spec { adds_reply }
import ./roll
import ./state { Reply, ReplyText, State }

// `taken_by` is the name of the caller who wrote it down, if there was one.
pub data ShownReply {
  key id: Text,
  name: Text,
  text: Text,
  at: Moment,
  taken_by: Text?,
  is_in_doubt: Bool,  // Only a leader is sent one that is.
}

pub fn add(
  edit db: State,
  edit tx: Tx,
  notice_id: Str,
  person_id: Str,
  text: ReplyText,
  taken_by: Text? = none,
) {
  claim adds_reply(old db, db, notice_id, person_id, Reply { text, at: tx.now, taken_by })

  reply = Reply { text, at: tx.now, taken_by }
  db.replies.insert((notice_id, person_id, tx.new_id()), Private(person_id, reply))
}

// One person's replies to a notice, oldest first.
pub fn given_by(db: State, viewer: Viewer, notice_id: Str, person_id: Str) -> List<ShownReply> {
  db.replies.all().under((notice_id, person_id)).to_list().filter_map(((key, stored)) => {
    reply = try access.reply(db, viewer, notice_id, stored)
    ShownReply {
      id: key.2,
      name: roll.name_of(db, person_id),
      text: reply.text,
      at: reply.at,
      taken_by: reply.taken_by.map(id => roll.name_of(db, id)),
      is_in_doubt: access.is_in_doubt(db, notice_id, person_id, reply),
    }
  })
}
