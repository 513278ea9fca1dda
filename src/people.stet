// How leaders keep the roll, and give people accounts. A leader can change the account of someone
// of a lower rank, and admins can also demote or remove each other. Nobody can change their own,
// so an admin is always left.
//
// Nothing here sets a password, since whoever can do that can sign in as anyone. People choose
// their own, by a link that's mailed to them.
import calls { Edit }
import server/backend { After, Staff, Tx }
import server/members { Member }
import server/password_reset
import ../share/phone { Phone }
import ./access
import ./account_mail
import ./pasted_roll { Newcomer }
import ./roles { Role }
import ./roll { Details }
import ./state { database, Name, Person, State }

// If the role went to whoever came first, a stranger could take over a new server. If no admin can
// sign in, a new ADMIN_EMAIL adds another, who can then remove the old ones.
pub fn add_first_admin() {
  members.add_admin_from_env_with(
    "ADMIN_EMAIL",
    "ADMIN_PASSWORD",
    database,
    Role.admin.rank(),
    (draft, admin) => {
      name = roll.name_for_admin(draft.state)
      draft.state.people.insert(draft.tx.new_id(), Person { name, account_id: admin.id })
    },
  )
}

pub type Standing = signs_in | invited | phone_only | left

// `may_manage` is whether the viewer may change this person's account, or record that they've left.
pub data Entry {
  key id: Text,
  details: Details,
  email: Text?,
  role: Role,
  standing: Standing,
  may_manage: Bool,
}

export query list(staff: Staff) -> List<Entry> {
  (db, accounts) = (database.state(), database.members())
  viewer = access.leader(db, staff)
  db.people.all().map(row => {
    (id, person) = (row.key(), row.value())
    account = if person.account_id is some(account_id) { accounts.get(account_id) } else { none }
    Entry {
      id,
      details: roll.details_of(db, viewer, id, person),
      email: account?.name,
      role: roles.with_rank(account?.role else 0),
      standing: standing(person, account),
      may_manage: account.map(it => may_manage(staff, it)) else true,
    }
  })
}

fn standing(person: Person, account: Member?) -> Standing {
  if person.has_left { return :left }
  member = account else return :phone_only
  if member.invited { :invited } else { :signs_in }
}

fn may_manage(staff: Staff, member: Member) -> Bool {
  member.role < staff.role or (staff.role >= Role.admin.rank() and member.id != staff.id)
}

// Someone with no email address is only ever phoned. Checking the mail settings needs a port, which
// a transaction can't use. So this returns `After`, and Addition's `save` is the transaction.
export mutation add(_: Staff, name: Name, phone: Phone, email: Text?) -> After<Addition, Text> {
  if email is not none { account_mail.check_can_send() }
  After(Addition { newcomer: Newcomer { name, phone, email } })
}

data Addition { newcomer: Newcomer }

Addition is backend.Change {
  fn save(self, staff: Staff, edit db: State, edit tx: Tx) -> Text {
    enroll(staff, edit db, edit tx, @newcomer)
  }
}

// Adds everyone in a pasted list, or else nobody, and returns how many there were.
export mutation add_list(_: Staff, list: Text) -> After<Additions, Int> {
  newcomers = pasted_roll.parse(list)
  if newcomers.any(it => it.email is not none) { account_mail.check_can_send() }
  After(Additions { newcomers })
}

data Additions { newcomers: List<Newcomer> }

Additions is backend.Change {
  fn save(self, staff: Staff, edit db: State, edit tx: Tx) -> Int {
    for newcomer in @newcomers {
      invariant every id: Text {
        if (old db).people.row(id) is some(person) {
          db.people.row(id)?.number_version == person.number_version
            and db.phones.row(id) == (old db).phones.row(id)
        }
      }

      _ = enroll(staff, edit db, edit tx, newcomer)
    }

    @newcomers.size
  }
}

fn enroll(staff: Staff, edit db: State, edit tx: Tx, newcomer: Newcomer) -> Text {
  id = roll.add(edit db, edit tx, newcomer.name, newcomer.phone)
  if newcomer.email is some(email) { send_invitation(staff, edit db, edit tx, id, email) }
  id
}

// Mails someone a link to choose a password. Until they've used it, this sends a new one.
export mutation invite(_: Staff, id: Text, email: Text) -> After<Invitation, ()> {
  account_mail.check_can_send()
  After(Invitation { id, email })
}

data Invitation { id: Text, email: Text }

Invitation is backend.Change {
  fn save(self, staff: Staff, edit db: State, edit tx: Tx) {
    send_invitation(staff, edit db, edit tx, @id, @email)
  }
}

fn send_invitation(staff: Staff, edit db: State, edit tx: Tx, id: Str, email: Str) {
  person = access.person_to_change(db, access.leader(db, staff), id)
  if person.has_left { fail calls.invalid("{person.name} has left the club.") }

  // An earlier invitation may have gone to the wrong address, so its link has to stop working.
  // That removes its account, and the new one takes over the role.
  var rank = Role.member.rank()
  if person.account_id is some(earlier_id) {
    earlier = tx.members.get(earlier_id) else panic("an account is only removed to replace it")
    if not earlier.invited { fail calls.invalid("{person.name} can already sign in.") }
    rank = earlier.role
    members.withdraw_invitation(edit tx, earlier_id, members.as_staff(staff), database)
  }

  if tx.members.any_by_name(email) is not none {
    fail calls.invalid("Someone else on the roll has the address {email}.", field: "email")
  }

  member = password_reset.invite(edit tx, email, members.as_staff(staff), database)
  if rank != member.role {
    members.set_role(edit tx, member.id, rank, members.as_staff(staff), database)
  }

  db.people.put(id, Person { ..person, account_id: member.id })
}

export mutation update(staff: Staff, edit db: State, id: Text, change: Edit<Details>) -> Details {
  roll.update(edit db, access.leader(db, staff), id, change)
}

export mutation set_role(staff: Staff, edit db: State, edit tx: Tx, id: Text, role: Role) {
  roles.check_at_least(staff.role, :admin)
  person = access.person_to_change(db, access.leader(db, staff), id)
  account_id = person.account_id else fail calls.invalid("Invite {person.name} to sign in first.")
  members.set_role(edit tx, account_id, role.rank(), members.as_staff(staff), database)
}

// Someone who has left is signed out and can't sign in. They stay on the roll, so that old notices
// still make sense.
export mutation set_left(staff: Staff, edit db: State, edit tx: Tx, id: Text, has_left: Bool) {
  person = access.person_to_change(db, access.leader(db, staff), id)
  if person.account_id is some(account_id) {
    if has_left {
      members.disable(edit tx, account_id, members.as_staff(staff), database)
    } else {
      members.enable(edit tx, account_id, members.as_staff(staff), database)
    }
  }

  db.people.put(id, Person { ..person, has_left })
}
