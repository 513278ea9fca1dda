// Who may see and do what. Queries and mutations ask these functions, and don't test the user
// themselves.
import calls
import server/backend { Staff, User }
import server/private_rows
import ../share/phone { Phone }
import ./roles { Role }
import ./state { Person, State }

// Whoever is asking, by their id on the roll. Only this module can make one.
pub check Viewer { pub readonly id: Text, pub readonly is_leader: Bool }

pub fn viewer(db: State, user: User) -> Viewer {
  (id, _) = db.people.find(it => it.account, user.id)
    else fail calls.forbidden("You aren't on the club's roll.")

  Viewer { id, is_leader: user.role >= Role.leader.rank() }
}

pub fn leader(db: State, staff: Staff) -> Viewer { viewer(db, User.of_staff(staff)) }

// ## People

// A member may change their own details, and a leader anyone's.
pub fn person_to_change(db: State, viewer: Viewer, id: Str) -> Person {
  if not viewer.is_leader and id != viewer.id { fail calls.not_found() }
  db.people.get(id) else fail calls.not_found("That person isn't on the roll.")
}

// Returns none if they have no number, or if the viewer may not see it.
pub fn phone(db: State, viewer: Viewer, person_id: Str) -> Phone? {
  claim if result is not none { viewer.is_leader or viewer.id == person_id }

  if not viewer.is_leader and viewer.id != person_id { return none }
  stored = try db.phones.get(person_id)
  copy try stored.read(private_rows.read_as(person_id))
}
