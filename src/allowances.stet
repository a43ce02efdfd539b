// How long a handler may carry on once midnight, its `max_wait` or a cancel has told it to stop.

// This is for a handler that shields its waits, and never runs past midnight. Stet ends a cleanup's
// waits five seconds after a cancel, and doesn't count that as cutting it short. This is less, so
// that a handler whose cleanup ran out of time can't seem to have succeeded.
pub const cleanup_time = 4.5s

// A handler that heeds a cancel needs a few turns to return, which usually take microseconds.
// Counting them keeps a busy machine from being taken for a shield. The time is for a handler whose
// turns are long.
pub const turns_to_return = 100
pub const time_to_return = 2s

// Code that doesn't wait never notices a time limit, so it's stopped from outside. This leaves room
// for a handler's cleanups.
pub const time_to_stop = 10s
