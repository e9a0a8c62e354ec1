// Carries out an accepted proposal. Its candidate becomes the base of a new family, and then each
// member that's clearly smaller as differences from that base moves there.
import error
import json { Json }
import server/jobs
import server/saved_state { Tx }
import ./archive
import ./bases
import ./books
import ./contents
import ./delta { Base }
import ./reviews
import ./state { Conversion, Key, Proposal, State, Statement, Status, database }
import ./steps

pub type Command = accept | pause | cancel
pub Command is Json

// Returns none if the command is refused. Accepting also resumes, and a repeat does nothing.
table status_after(status: Status, command: Command) -> Status? {
  :done     | _       => none
  _         | :cancel => :canceled
  :canceled | _       => none
  _         | :accept => :converting
  :proposed | :pause  => none
  _         | :pause  => :paused
}

// A proposal that has ended may have lost its bases, so it must never run again.
claim every status: Status, command: Command {
  if status_after(status, command) is some(next) and next.is_open { status.is_open }
}

pub fn apply(edit state: State, edit tx: Tx, id: Str, command: Command) -> Proposal {
  // Pausing and resuming keep a conversion's place.
  claim if succeeds and (old state).proposals.row(id)?.conversion is some(conversion) {
    state.proposals.row(id)?.conversion == conversion
  }

  // A proposal that has ended stays as it ended.
  claim if (old state).proposals.row(id) is some(was) and was.status is (:done | :canceled) {
    state.proposals.row(id)?.status == was.status
  }

  claim if books.are_right(old state) { contents.all_unharmed(old state, state) }

  proposal = error.found(state.proposals.get(id))
  status = status_after(proposal.status, command)
    else fail error.conflict("The proposal's status doesn't allow that.", code: "wrong_status")

  var conversion = proposal.conversion
  if status is :converting and conversion is none {
    conversion = begin(edit state, edit tx, proposal)
  }

  changed = Proposal { ..proposal, status, conversion }
  state.proposals.put(id, changed)
  changed
}

fn begin(edit state: State, edit tx: Tx, proposal: Proposal) -> Conversion {
  claim if books.are_right(old state) { books.are_right(state) }
  claim if books.are_right(old state) { contents.all_unharmed(old state, state) }

  (key, candidate) = state.member_at(proposal.family, proposal.position)
    else panic("deleting a candidate cancels its proposal")

  Conversion {
    target: archive.promote(edit state, edit tx, key, candidate),
    next_position: 1,
    end_position: state.family(proposal.family).next_position,
    converted: 1,
    saved_bytes: candidate.delta_size() - candidate.original.size,
    due: tx.now,
    turn: steps.next_turn(edit state),
  }
}

pub fn run() {
  jobs.when_due(database, state => state.proposals.times(it => it.waiting), step)
}

pub fn step(edit state: State, edit tx: Tx, id: Str) {
  claim if books.are_right(old state) { contents.all_unharmed(old state, state) }

  proposal = state.proposals.get(id) else panic("a row that's due is there")
  var conversion = proposal.conversion else panic("a proposal that's due has been accepted")
  stored_before = state.totals.stored_bytes

  // The new base may itself have moved to a later one, and then nothing more can depend on it.
  status: Status = if state.is_open(conversion.target) {
    has_more = convert_some(edit state, edit tx, proposal.family, edit conversion)
    if has_more { :converting } else { :done }
  } else {
    :canceled
  }

  conversion.saved_bytes += stored_before - state.totals.stored_bytes
  conversion.due = steps.next_time(conversion.due, tx.now)
  conversion.turn = steps.next_turn(edit state)
  state.proposals.put(id, Proposal { ..proposal, status, conversion })

  // Those that stayed behind may have another layout among them.
  if not status.is_open { reviews.request(edit tx, proposal.family) }
}

// Looks at the next few members, and returns whether any may be left.
fn convert_some(edit state: State, edit tx: Tx, source: Str, edit conversion: Conversion) -> Bool {
  claim if books.are_right(old state) { books.are_right(state) }
  claim if books.are_right(old state) { contents.all_unharmed(old state, state) }

  base_file = bases.read_whole(state, conversion.target)
  base = Base(base_file)
  batch = state.members_from(source, conversion.next_position, steps.max_statements)
    .filter(((_, member)) => member.position < conversion.end_position)

  var work = 0
  for (key, member) in batch {
    invariant if books.are_right(old state) { books.are_right(state) }
    invariant if books.are_right(old state) { contents.all_unharmed(old state, state) }
    invariant if books.are_right(old state) { bases.is_base(state, conversion.target, base_file) }

    move_if_smaller(edit state, edit tx, key, base, edit conversion)
    conversion.next_position = member.position + 1
    work += state.family(source).base_size + member.original.size
    if work >= steps.max_bytes { break }
  }

  if not batch.is_empty() { return true }

  // If everyone else has left, the representative can follow, which frees the old base.
  conversion.next_position = conversion.end_position
  if state.family(source).members == 1 {
    (key, _) = state.member_at(source, 0) else panic("deleting a base cancels its proposal")
    move_if_smaller(edit state, edit tx, key, base, edit conversion)
  }

  false
}

fn move_if_smaller(
  edit state: State,
  edit tx: Tx,
  key: Key,
  base: Base,
  edit conversion: Conversion,
) {
  claim if books.are_right(old state) { books.are_right(state) }
  claim conversion.target == old conversion.target
  claim if books.are_right(old state) and bases.is_base(old state, conversion.target, base.bytes) {
    contents.all_unharmed(old state, state) and bases.is_base(state, conversion.target, base.bytes)
  }

  member = state.statement(key)
  file = archive.read(state, key, member)
  fit = archive.better_fit(state, key, conversion.target, base, file) else return
  archive.leave(edit state, key, member)
  archive.join(edit state, edit tx, key, member.original, fit)
  conversion.converted += 1
}
