// What it means for the archive to hold a file, and for a change to leave it unharmed. This is only
// for proofs. `archive.read_range` is proved to return the file that's held.
import ./bases
import ./state { Key, Original, State, Statement }

// Whether these rows store `file`, with `base` as their family's base.
pub spec fn stores(state: State, key: Key, statement: Statement, file: [u8], base: [u8]) -> Bool {
  file.size == statement.original.size
    and bases.holds(state, statement.family, base)
    and match statement.form {
      :base => file == base
      :delta(_) => state.deltas.row(key) is some(delta) and delta.describes(file, base)
    }
}

pub spec fn holds(state: State, key: Key, file: [u8]) -> Bool {
  state.statements.row(key) is some(statement)
    and any base: List<u8> { stores(state, key, statement, file, base) }
}

// Whether this key has the same statement after a change as before, or still has none.
pub spec fn is_unharmed(before: State, after: State, key: Key) -> Bool {
  after.statements.row(key)?.original == before.statements.row(key)?.original
    and every file: List<u8> {
      if holds(before, key, file) { holds(after, key, file) }
    }
}

pub spec fn all_unharmed(before: State, after: State) -> Bool {
  every key: Key { is_unharmed(before, after, key) }
}

pub spec fn others_unharmed(before: State, after: State, changed: Key) -> Bool {
  every key: Key { key == changed or is_unharmed(before, after, key) }
}

// Whether a change took the statement under one key to another that was free, as the same upload.
pub spec fn is_moved(before: State, after: State, from: Key, to: Key) -> Bool {
  before.statements.row(from) is some(was)
    and before.statements.row(to) is none
    and after.statements.row(from) is none
    and after.statements.row(to) is some(now)
    and now.family == was.family
    and now.position == was.position
    and now.form == was.form
    and now.original == Original { ..was.original, earlier_purges: now.original.earlier_purges }
    and every file: List<u8> {
      if holds(before, from, file) { holds(after, to, file) }
    }
}
