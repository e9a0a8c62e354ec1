// Stores statements and reads them back.
import server/saved_state { Tx }
import ./bases
import ./state { Key, Original, State, Statement }

pub fn add(edit state: State, edit tx: Tx, key: Key, original: Original, file: [u8]) {
  require file.size == original.size

  family = tx.new_id()
  bases.save(edit state, family, file)
  state.statements.insert(key, Statement { original, family })
}

pub fn read(state: State, statement: Statement) -> List<u8> {
  bases.read(state, statement.family, 0, statement.original.size)
}
