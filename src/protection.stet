// What it means for a statement to be held, retained or expired, and what a purge may remove. This
// is only for proofs, and shares no helper with the code, or a slip there would change the rule
// too.
import time { Date }
import ./state { Key, PurgeOrder, State, Years }

// Whether the statement's customer has a hold of this name, which covers it.
spec fn is_held_by(state: State, key: Key, name: Text) -> Bool {
  state.holds.row((key.0, name)) is some(hold)
    and (if hold.from is some(first) { first <= key.1 })
    and (if hold.through is some(last) { key.1 <= last })
}

pub spec fn is_held(state: State, key: Key) -> Bool {
  any name: Text { is_held_by(state, key, name) }
}

pub spec fn keeps_holds(state: State, from: Key, to: Key) -> Bool {
  every name: Text {
    if is_held_by(state, from, name) { to.0 == from.0 and is_held_by(state, to, name) }
  }
}

// In a year with no 29 February, a day is after that just if it's after the 28th.
spec fn is_past_anniversary(today: Date, date: Date, years: Int) -> Bool {
  today.year > date.year + years
    or (today.year == date.year + years
      and (today.month > date.month or (today.month == date.month and today.day > date.day)))
}

pub spec fn is_expired(period: Years?, date: Date, now: Moment) -> Bool {
  period is some(years) and is_past_anniversary(time.date(now), date, years)
}

pub spec fn is_retained(period: Years?, date: Date, now: Moment) -> Bool {
  period is not none and not is_expired(period, date, now)
}

// Whether there's a statement under this key that a purge with this order is to remove.
pub spec fn is_to_purge(state: State, order: PurgeOrder, key: Key, now: Moment) -> Bool {
  state.statements.row(key) is some(row)
    and not order.dry_run
    and key.1 <= order.through
    and row.original.earlier_purges <= order.earlier_purges
    and is_expired(state.retention, key.1, now)
    and not is_held(state, key)
}

// Whether a change is a step of a running purge, which was to remove this statement.
pub spec fn is_purged(before: State, after: State, key: Key, now: Moment) -> Bool {
  any id: Text {
    before.purges.row(id) is some(purge)
      and purge.status is :running
      and is_to_purge(before, purge.order, key, now)
      and after.purges.row(id) is some(later)
      and later.deleted > purge.deleted
  }
}

pub spec fn is_removed(before: State, after: State, key: Key) -> Bool {
  before.statements.row(key) is not none and after.statements.row(key) is none
}
