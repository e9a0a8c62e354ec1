// Carries out a purge. It walks the statements in the order of their keys, which moving between
// families doesn't change, so each one has a single turn. One that gets a new key is no longer
// covered.
import error
import tasks
import time { Date }
import server/jobs
import server/rules
import server/saved_state { Tx }
import server/store
import ./books
import ./contents
import ./deletion
import ./protection
import ./retention
import ./state { Key, Purge, PurgeOrder, State, database }
import ./statements
import ./steps

// A step looks at this many statements, unless it has done `steps.max_bytes` of work first. A
// deletion is as much work as the bytes that it frees, and at least `deletion_work`.
const max_turns = 1_024
const deletion_work = steps.max_bytes / steps.max_statements
const hold_work = 256

// On a full disk, the store lets a step add only about 2 KB more than it removes. That's enough for
// two jobs that review a family, so each counts as half of a step's work.
const job_work = steps.max_bytes / 2

// It isn't enough for a base's successor. A step that's refused is tried again, and isn't told why.
// So one that's this late leaves the successor to the family's own steps, which wait for room.
const patience = 2s

// Returns the new purge, and its id.
pub fn begin(edit state: State, edit tx: Tx, through: Date, dry_run: Bool) -> (Text, Purge) {
  if retention.standing(state.retention, through, tx.now) is not :expired {
    fail error.conflict("A statement of that date wouldn't be expired.", code: "not_expired")
  }

  if state.running_purge() is not none {
    fail error.conflict("Another purge is running.", code: "purge_running")
  }

  id = tx.new_id()
  order = PurgeOrder {
    through,
    dry_run,
    ordered_by: tx.user_id,
    earlier_purges: state.purges.size(),
  }

  purge = Purge { order, due: tx.now, turn: steps.next_turn(edit state) }
  state.purges.insert(id, purge)
  (id, purge)
}

pub fn run() {
  jobs.when_due(
    database,
    state => state.purges.times(it => it.waiting),
    (state, tx, id) => { step(edit state, edit tx, id, is_late: false) },
  )
}

// Takes any step that's late. A sleep is timed by the steady clock, which can't be set back.
pub fn take_late_steps() {
  loop {
    waiting = store.read_state(database.state(), state => state.running_purge())
    if tasks.sleep(patience) is not :woke { return }
    (id, purge) = waiting else continue
    database.change(rules.no_caller(), (state, tx) => {
      if state.purges.get(id) == purge { step(edit state, edit tx, id, is_late: true) }
    })
  }
}

pub fn step(edit state: State, edit tx: Tx, id: Str, is_late: Bool) {
  claim if books.are_right(old state) { books.are_right(state) }
  claim if books.are_right(old state) {
    every key: Key {
      contents.is_unharmed(old state, state, key)
        or (state.statements.row(key) is none
          and protection.is_purged(old state, state, key, tx.now))
    }
  }

  tx.allow_when_full()
  var purge = state.purges.get(id) else panic("a row that's due is there")
  if purge.status is not :running { panic("a purge that's due is running") }

  batch = state.statements.all().after(purge.last_key).limit(max_turns).keys()
  spec earlier = purge
  var work = 0
  for key in batch {
    invariant purge.order == earlier.order and purge.deleted >= earlier.deleted
    invariant if books.are_right(old state) { books.are_right(state) }
    invariant if books.are_right(old state) {
      every other: Key {
        contents.is_unharmed(old state, state, other)
          or (state.statements.row(other) is none
            and protection.is_to_purge(old state, earlier.order, other, tx.now)
            and purge.deleted > earlier.deleted)
      }
    }

    work += take_turn(edit state, edit tx, id, edit purge, key, is_late)
    work += hold_work * state.holds.count_under(key.0)
    purge.last_key = key
    if work >= steps.max_bytes { break }
  }

  if batch.is_empty() { purge.status = :done }
  purge.due = steps.next_time(purge.due, tx.now)
  spec walked = state
  purge.turn = steps.next_turn(edit state)
  state.purges.put(id, purge)
  prove contents.all_unharmed(walked, state)
}

// Deletes the statement, spares it or passes it by. Returns how much of the step's work that was.
fn take_turn(
  edit state: State,
  edit tx: Tx,
  id: Str,
  edit purge: Purge,
  key: Key,
  is_late: Bool,
) -> Int {
  claim purge.order == old purge.order and purge.deleted >= old purge.deleted
  claim if books.are_right(old state) { books.are_right(state) }
  claim if books.are_right(old state) { contents.others_unharmed(old state, state, key) }
  claim if books.are_right(old state) {
    if protection.is_to_purge(old state, purge.order, key, tx.now) {
      state.statements.row(key) is none and purge.deleted == old purge.deleted + 1
    } else {
      contents.is_unharmed(old state, state, key)
    }
  }

  statement = state.statement(key)
  if not purge.order.covers(key, statement.original) { return 0 }

  if state.is_held(key) or retention.standing(state.retention, key.1, tx.now) is not :expired {
    purge.spared += 1
    return 0
  }

  purge.deleted += 1
  if purge.order.dry_run { return 0 }

  stored_before = state.totals.stored_bytes
  added_job = deletion.remove(edit state, edit tx, key, statement)
  line = statements.deleted_line(key, statement.original, purge.order.ordered_by)
  tx.log_after_commit("{line} purge {id}")

  if statement.form is :base and state.families.has(statement.family) {
    if not is_late {
      deletion.choose_successor(edit state, edit tx, statement.family)
    }

    return steps.max_bytes
  }

  max(stored_before - state.totals.stored_bytes, deletion_work)
    + if added_job { job_work } else { 0 }
}
