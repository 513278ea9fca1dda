// The club's limits, which the server applies and the page explains.

// How many people a volunteer may have to call at once.
pub const max_calls = 3
