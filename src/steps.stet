// Statements move between families in steps. Each step is one change, which also saves how far the
// work has got. Other writers wait for a step, so these keep it short.

pub const max_statements = 64

// A step ends once it has read and compared this many bytes. It always handles one statement.
pub const max_bytes = 8 << 20

// A step is due again at once, but after any other work that's waiting.
pub fn next_time(due: Moment, now: Moment) -> Moment { max(due + 1ms, now) }
