// Statements move between families in steps. Each step is one change, which also saves how far the
// work has got. Other writers wait for a step, so these keep it short.
import server/store
import ./state { State }

pub const max_statements = 64

// A step ends once it has read and compared this many bytes. It always handles one statement.
pub const max_bytes = 8 << 20

// A step is due again at once, but after any other work that's waiting.
pub fn next_time(due: Moment, now: Moment) -> Moment { max(due + 1ms, now) }

// Returns a turn that comes after those of all the work that's waiting.
pub fn next_turn(edit state: State) -> Int {
  state.last_turn += 1
  state.last_turn
}

// Lists a step for `jobs.when_due`. Its time won't come if the clock is set back, so it's also
// listed by its turn, as if that were a time before the year 1. The turn alone would do, but an
// idle job can take a second to notice a time that's long past.
pub fn line_up(edit waiting: store.Due, due: Moment, turn: Int) {
  waiting.add(due)
  waiting.add(Moment.from_seconds(-100_000_000_000) + Duration.from_ms(turn))
}
