// The rules that the store tests after every change, whichever mutation or timer made it. If one
// is broken, nothing is saved. One that's followed by `proved require` is also proved never to be.
import server/saved_state { Tx }
import ./roles { Role }
import ./state { State }

pub fn check_change(before: State, after: State, edit tx: Tx) {
  // A new table won't compile until it's listed here, and so has been thought about.
  State { names, notices: _ } = after

  only_own_name = names.all_changes(before.names, (member_id, _, _) => member_id == tx.user_id)
  tx.guard_rule("only a leader can set someone else's name", only_own_name or is_leader(tx))
  check_notices(before, after, edit tx)
}

fn is_leader(tx: Tx) -> Bool { tx.role >= Role.leader.rank() }

fn check_notices(before: State, after: State, edit tx: Tx) {
  by_leader = after.notices.all_changes(before.notices, (_, _, _) => is_leader(tx))
  kept_by_leader = tx.keeps_rule("only a leader posts a notice", by_leader)
  proved require kept_by_leader

  is_fixed = after.notices.all_old_rows(before.notices, _ => false)
  kept_fixed = tx.keeps_rule("a notice's words never change", is_fixed)
  proved require kept_fixed
}
