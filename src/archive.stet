// Stores statements and reads them back.
import server/saved_state { Tx }
import ./bases
import ./state { Key, Original, State, Statement }

pub fn add(edit state: State, edit tx: Tx, key: Key, original: Original, file: [u8]) {
  require file.size == original.size

  family = tx.new_id()
  bases.save(edit state, family, file)
  state.statements.insert(key, Statement { original, family })
}

// Returns the statement's bytes from `from` up to but not including `upto`.
pub fn read(state: State, statement: Statement, from: Size, upto: Size) -> List<u8> {
  require from <= upto <= statement.original.size

  bases.read(state, statement.family, from, upto)
}
