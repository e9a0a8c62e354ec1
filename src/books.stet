// What it means for the archive's books to be right: every count and size is that of what's stored,
// and nothing is stored that isn't counted. `State.rules` proves that each change keeps them so.
import ./bases
import ./state { Key, State, Statement }

pub spec fn are_right(state: State) -> Bool {
  totals_are_right(state)
    and (every id: Text { is_counted(state, id) })
    and (every id: Text {
      bases.is_paged(state, id, state.families.row(id)?.base_size else 0)
    })
    and (every key: Key { has_its_delta(state, key) })
}

pub proof fn are_right_at_first() { claim are_right(State {}) }

pub proof fn a_base_stays_while_used(state: State, key: Key) {
  require are_right(state)
  claim if state.statements.row(key) is some(row) {
    state.families.row(row.family) is some(family)
      and bases.is_paged(state, row.family, family.base_size)
  }
}

// The archive's totals are the sums of its families'.
pub spec fn totals_are_right(state: State) -> Bool {
  state.totals.statements == state.families.sum(family => family.members)
    and state.totals.original_bytes == state.families.sum(family => family.original_bytes)
    and state.totals.stored_bytes
      == state.families.sum(family => family.base_size + family.delta_bytes)
}

// This doesn't call `Statement.delta_size`, or a slip there would change the rule with the code.
spec fn delta_bytes(row: Statement) -> Int {
  if row.form is :delta(size) { size } else { 0 }
}

// A family exists just while it has members, and its totals are the sums of theirs.
pub spec fn is_counted(state: State, id: Str) -> Bool {
  members = state.statements.sum(row => if row.family == id { 1 } else { 0 })
  originals = state.statements.sum(row => if row.family == id { row.original.size } else { 0 })
  deltas = state.statements.sum(row => if row.family == id { delta_bytes(row) } else { 0 })
  match state.families.row(id) {
    none => members == 0 and originals == 0 and deltas == 0
    some(family) => members > 0
      and family.members == members
      and family.original_bytes == originals
      and family.delta_bytes == deltas
  }
}

pub proof fn empty_family_has_no_bytes(state: State, id: Str) {
  claim if state.statements.sum(row => if row.family == id { 1 } else { 0 }) == 0 {
    state.statements.sum(row => if row.family == id { row.original.size } else { 0 }) == 0
      and state.statements.sum(row => if row.family == id { delta_bytes(row) } else { 0 }) == 0
  }
}

// Differences are saved just for the statements that have them, and take the recorded size.
spec fn has_its_delta(state: State, key: Key) -> Bool {
  match state.statements.row(key)?.form {
    some(:delta(size)) => state.deltas.row(key) is some(delta) and delta.takes(size)
    else => state.deltas.row(key) is none
  }
}
