// The club's limits, which the server applies and the page explains.

// How many people a volunteer may have to call at once.
pub const max_calls = 3

// How long it is before a caller who got no answer may be given the same person again.
pub const redial_wait = 15m

// How long a caller who has calls may record nothing, before those are handed on.
pub const quiet_limit = 20m

// How long after checking in a volunteer who has nobody to call may still be given someone.
pub const ready_time = 10m

// How long nobody may be phoning about a notice, before its leader is told that the calls have
// stopped.
pub const stopped_wait = 20m

// How long everyone has to have heard before the leader is told, so that a slip can be undone.
pub const all_heard_wait = 2m

// How many replies a member may write for one person on a notice.
pub const max_replies = 10

// How many missed calls to one person a member may record on a notice, before each further one has
// to come `redial_wait` after their last.
pub const max_quick_misses = 10
