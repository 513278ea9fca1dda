// What the club's own mails share.
import error
import smtp
import server/jobs
import ./mail_settings { Mailer }
import ./state { database }

// For mail that's due within a minute, including the minute after an outage of the relay. Such a
// mail is dropped when it's no longer true, and never because it's old.
pub const urgent = jobs.Options {
  waits: [1s, 5s, 15s, 30s],
  give_up: :not_ever,
  max_concurrent: 8,
  max_concurrent_per_owner: 1,
}

// Returns none if they have no account, and so no address.
pub fn email_to(reader_id: Str, mailer: Mailer, subject: Str, text: Str) -> smtp.Mail? {
  reader = database.state().people.get(reader_id) else panic("nobody is removed from the roll")
  account = try database.members().get(try reader.account_id)
  address = smtp.Address.parse_international(account.name)
    else fail jobs.give_up(error.other("bad address"))
  smtp.Mail {
    sender: smtp.Mailbox { name: "Phone Tree", address: mailer.sender },
    to: [smtp.Mailbox { name: "", address }],
    subject,
    text,
  }
}
