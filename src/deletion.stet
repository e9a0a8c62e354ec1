// Deletes statements. If one is a family's base, that family *retires*: it takes no new members,
// its members move out in steps, and the base is freed when the last of them has gone.
import server/jobs
import server/saved_state { Tx }
import ./archive
import ./bases
import ./books
import ./contents
import ./fingerprints
import ./reviews
import ./state { Family, Key, State, Statement, database }
import ./steps

// A deleted base's successor is chosen from the members that joined last, and others that are
// spread over the whole family.
const latest_choices = 64
const spread_choices = 512

pub fn delete(edit state: State, edit tx: Tx, key: Key, statement: Statement) {
  proved require state.statements.row(key) == statement
  claim if books.are_right(old state) { books.are_right(state) }
  claim if books.are_right(old state) { contents.others_unharmed(old state, state, key) }
  claim if books.are_right(old state) { state.statements.row(key) is none }

  // Deleting is how room is made. No test can see this, since on a full disk the store lets an
  // administrator's small changes through anyway.
  claim Tx.allow_when_full called

  _ = remove(edit state, edit tx, key, statement)
  if statement.form is :base { choose_successor(edit state, edit tx, statement.family) }
}

// Deletes a statement, but chooses no successor. If nothing else does, its family's first step
// will. Returns whether it added a job to review a family.
pub fn remove(edit state: State, edit tx: Tx, key: Key, statement: Statement) -> Bool {
  proved require state.statements.row(key) == statement
  claim if books.are_right(old state) { books.are_right(state) }
  claim if books.are_right(old state) { contents.others_unharmed(old state, state, key) }
  claim state.statements.row(key) is none

  tx.allow_when_full()
  archive.leave(edit state, key, statement)
  if statement.form is :base {
    turn = steps.next_turn(edit state)
    _ = state.families.update(statement.family, family => {
      family.retiring_at = tx.now
      family.awaits_successor = true
      family.turn = turn
    })
  }

  reviews.forget(edit state, edit tx, statement)
}

pub fn choose_successor(edit state: State, edit tx: Tx, id: Str) {
  claim if books.are_right(old state) { books.are_right(state) }
  claim if books.are_right(old state) { contents.all_unharmed(old state, state) }

  (successor_key, successor) = best_successor(state, id) else return
  _ = archive.promote(edit state, edit tx, successor_key, successor)
  _ = state.families.update(id, family => family.awaits_successor = false)
}

// The member that has the most of the old base will best suit those that it suited.
fn best_successor(state: State, id: Str) -> (Key, Statement)? {
  family = try state.families.get(id)
  members = state.statements.all_by(it => it.place).under(id)
  latest = members.reversed().limit(latest_choices).to_list()
  var best = copy try latest.min_by(((_, member)) => shortfall(member, family.base_size))

  // Statements tend to be deleted oldest first, so an earlier one has to be clearly better.
  var to_beat = shortfall(best.1, family.base_size)
  to_beat -= leeway(to_beat)
  for position in 1..family.next_position by family.next_position.ceil_div(spread_choices) {
    [(key, member)] = state.members_from(id, position, 1) else break
    if shortfall(member, family.base_size) < to_beat {
      (best, to_beat) = ((key, member), shortfall(member, family.base_size))
    }
  }

  best
}

// Returns about how many of its base's bytes a member lacks. One that's too large to serve the
// base's like counts as having none.
fn shortfall(member: Statement, base_size: Size) -> Int {
  if not bases.may_serve(member.original.size, base_size) { return base_size }
  max(base_size - (member.original.size - member.delta_size()), 0)
}

// Differences of this size vary by about this much from one good base to another.
fn leeway(size: Int) -> Int { size / 10 + 8 }

pub fn retire_families() {
  jobs.when_due(database, state => state.families.times(it => it.retiring), step)
}

// Stores some of a retiring family's members again, as if they had just been uploaded. No successor
// may suit them all, so one becomes a base too, once they've grown by as much as that would cost.
pub fn step(edit state: State, edit tx: Tx, id: Str) {
  claim if books.are_right(old state) { books.are_right(state) }
  claim if books.are_right(old state) { contents.all_unharmed(old state, state) }

  Family { base_size, awaits_successor, lost_bytes, .. } = state.family(id)
  if awaits_successor { choose_successor(edit state, edit tx, id) }

  var work = 0, lost = lost_bytes
  for (key, _) in state.members_from(id, 0, steps.max_statements) {
    invariant if books.are_right(old state) { books.are_right(state) }
    invariant if books.are_right(old state) { contents.all_unharmed(old state, state) }

    statement = state.statement(key)
    file = archive.read(state, key, statement)
    plan = archive.plan(state, file, fingerprints.of(file))
    work += base_size + file.size + plan.bytes_read(state)

    (was, planned) = (statement.delta_size(), plan.fit?.size else file.size)
    growth = max(planned - was, 0) - leeway(was)
    lost = max(lost + growth, 0)
    if growth > 0 and lost >= file.size - planned {
      _ = archive.promote(edit state, edit tx, key, statement)
      lost = 0
    } else {
      archive.leave(edit state, key, statement)
      archive.add(edit state, edit tx, key, statement.original, file, plan)
    }

    if work >= steps.max_bytes { break }
  }

  spec moved = state
  turn = steps.next_turn(edit state)
  _ = state.families.update(id, family => {
    family.retiring_at = family.retiring_at.map(time => steps.next_time(time, tx.now))
    family.turn = turn
    family.lost_bytes = lost
  })

  prove contents.all_unharmed(moved, state)
}
