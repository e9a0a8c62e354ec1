// Deletes statements. If one is a family's base, that family *retires*: it takes no new members,
// its members move out in steps, and the base is freed when the last of them has gone.
import server/jobs
import server/saved_state { Tx }
import ./archive
import ./books
import ./contents
import ./fingerprints
import ./reviews
import ./state { Family, Key, State, Statement, database }
import ./steps

// A deleted base's successor is one of the members that joined last. Statements tend to be deleted
// oldest first, so it will last.
const successor_choices = 64

pub fn delete(edit state: State, edit tx: Tx, key: Key, statement: Statement) {
  proved require state.statements.row(key) == statement
  claim if books.are_right(old state) { books.are_right(state) }
  claim if books.are_right(old state) { contents.others_unharmed(old state, state, key) }
  claim if books.are_right(old state) { state.statements.row(key) is none }

  // Deleting is how room is made. No test can see this, since on a full disk the store lets an
  // administrator's small changes through anyway.
  claim Tx.allow_when_full called

  _ = remove(edit state, edit tx, key, statement)
  if statement.form is :base { choose_successor(edit state, edit tx, statement.family) }
}

// Deletes a statement, but chooses no successor. If nothing else does, its family's first step
// will. Returns whether it added a job to review a family.
pub fn remove(edit state: State, edit tx: Tx, key: Key, statement: Statement) -> Bool {
  proved require state.statements.row(key) == statement
  claim if books.are_right(old state) { books.are_right(state) }
  claim if books.are_right(old state) { contents.others_unharmed(old state, state, key) }
  claim state.statements.row(key) is none

  tx.allow_when_full()
  archive.leave(edit state, key, statement)
  if statement.form is :base {
    turn = steps.next_turn(edit state)
    _ = state.families.update(statement.family, family => {
      family.retiring_at = tx.now
      family.awaits_successor = true
      family.turn = turn
    })
  }

  reviews.forget(edit state, edit tx, statement)
}

pub fn choose_successor(edit state: State, edit tx: Tx, id: Str) {
  claim if books.are_right(old state) { books.are_right(state) }
  claim if books.are_right(old state) { contents.all_unharmed(old state, state) }

  // The member that copies the most from the old base will best suit those that it suited.
  members = state.statements.all_by(it => it.place).under(id)
  latest = members.reversed().limit(successor_choices).to_list()
  (successor_key, successor) =
    latest.max_by(((_, member)) => member.original.size - member.delta_size()) else return

  _ = archive.promote(edit state, edit tx, successor_key, successor)
  _ = state.families.update(id, family => family.awaits_successor = false)
}

pub fn retire_families() {
  jobs.when_due(database, state => state.families.times(it => it.retiring), step)
}

// Stores some of a retiring family's members again, as if they had just been uploaded.
pub fn step(edit state: State, edit tx: Tx, id: Str) {
  claim if books.are_right(old state) { books.are_right(state) }
  claim if books.are_right(old state) { contents.all_unharmed(old state, state) }

  Family { base_size, awaits_successor, .. } = state.family(id)
  if awaits_successor { choose_successor(edit state, edit tx, id) }

  var work = 0
  for (key, _) in state.members_from(id, 0, steps.max_statements) {
    invariant if books.are_right(old state) { books.are_right(state) }
    invariant if books.are_right(old state) { contents.all_unharmed(old state, state) }

    statement = state.statement(key)
    file = archive.read(state, key, statement)
    plan = archive.plan(state, file, fingerprints.of(file))
    work += base_size + file.size + plan.bytes_read(state)
    archive.leave(edit state, key, statement)
    archive.add(edit state, edit tx, key, statement.original, file, plan)
    if work >= steps.max_bytes { break }
  }

  spec moved = state
  turn = steps.next_turn(edit state)
  _ = state.families.update(id, family => {
    family.retiring_at = family.retiring_at.map(time => steps.next_time(time, tx.now))
    family.turn = turn
  })

  prove contents.all_unharmed(moved, state)
}
