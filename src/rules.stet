// The rules that the store tests after every change, whichever mutation or timer made it. If one
// is broken, nothing is saved. One that's followed by `proved require` is also proved never to be.
import server/saved_state { Tx }
import ./roles { Role }
import ./state { State }

pub fn check_change(before: State, after: State, edit tx: Tx) {
  // A new table won't compile until it's listed here, and so has been thought about.
  State { people: _, phones: _, notices: _ } = after

  check_roll(before, after, edit tx)
  check_notices(before, after, edit tx)
}

fn is_leader(tx: Tx) -> Bool { tx.role >= Role.leader.rank() }

// Whether the change is being made by this person.
fn is_by(db: State, tx: Tx, person_id: Str) -> Bool {
  db.people.get(person_id)?.account_id == some(tx.user_id)
}

fn check_roll(before: State, after: State, edit tx: Tx) {
  only_own_details = after.people.all_changes(before.people, (id, _, _) => is_by(after, tx, id))
    and after.phones.all_changes(before.phones, (id, _, _) => is_by(after, tx, id))
  tx.guard_rule("only a leader changes someone else's details", only_own_details or is_leader(tx))

  only_renamed = after.people.all_changes(before.people, (_, was, now) => {
    was is none or (was?.account_id == now?.account_id and was?.has_left == now?.has_left)
  })

  tx.guard_rule(
    "only a leader gives out accounts, or says who has left",
    only_renamed or is_leader(tx),
  )

  nobody_removed = after.people.all_changes(before.people, (_, _, now) => now is not none)
  kept_people = tx.keeps_rule("nobody is removed from the roll", nobody_removed)
  proved require kept_people
}

fn check_notices(before: State, after: State, edit tx: Tx) {
  by_leader = after.notices.all_changes(before.notices, (_, _, _) => is_leader(tx))
  kept_by_leader = tx.keeps_rule("only a leader posts a notice", by_leader)
  proved require kept_by_leader

  is_fixed = after.notices.all_old_rows(before.notices, _ => false)
  kept_fixed = tx.keeps_rule("a notice's words never change", is_fixed)
  proved require kept_fixed
}
