// What the server saves. rules.stet has the rules that every change to it has to follow.
import server/members
import server/saved_state
import server/store
import ./roles { Role }
import ./rules

// A form shows the message that follows each `where`.
pub type UserName = Text
  where not it.is_blank() and it.char_count() <= 100, "Enter a name of up to 100 characters."

pub type Headline = Text
  where not it.is_blank() and it.char_count() <= 120, "Enter a headline of up to 120 characters."

pub type Message = Text
  where not it.is_blank() and it.char_count() <= 2_000, "Enter a message of up to 2,000 characters."

pub data Notice { headline: Headline, message: Message, author_id: Text, posted_at: Moment }

pub type State {
  // By user id. Show these to others, and not email addresses.
  pub names: store.Table<Text, UserName> = store.Table(),
  pub notices: store.Table<Text, Notice> = store.Table(),  // by id, so the oldest is first
}

pub State is store.Tables

pub State is saved_state.Stored {
  keeps_members = true
  keeps_jobs = true
  staff_role = Role.leader.rank()  // The lowest rank for an export that takes `Staff`.

  fn rules(before: State, after: State, edit tx: saved_state.Tx) {
    rules.check_change(before, after, edit tx)
  }
}

pub const database = saved_state.Database<State>.new()

// Users sign in with an email address that they've shown is theirs. Their session is in a cookie.
pub const store_options: saved_state.Options = saved_state.Options {
  members: members.Options {
    token_transport: :cookie,
    names: :confirmed_emails,
    top_role: Role.admin.rank(),  // so that an admin who leaves can be removed by another
  },
}
