// Finds each statement a family, stores it there, and reads it back.
import sha256
import server/saved_state { Tx }
import ./bases
import ./books
import ./contents
import ./delta { Base, Delta, Excerpt }
import ./fingerprints
import ./reviews
import ./similarity { Choice }
import ./state { Family, FileSize, Form, Key, Original, State, Statement }

// A file's differences from a family's base, and the bytes that they take.
pub type Fit { pub readonly family: Text, pub readonly delta: Delta, pub readonly size: FileSize }
  claim @delta.takes(@size)

// Whether the differences describe this file, unless their family has gone.
pub spec fn Fit.suits(self, state: State, file: [u8]) -> Bool {
  any base: List<u8> {
    bases.is_base(state, @family, base) and @delta.describes(file, base)
  }
}

// Returns none unless the base may serve the file, and the differences take fewer bytes than
// `limit`.
pub fn fit_under(limit: FileSize, family: Str, base: Base, file: [u8]) -> Fit? {
  claim if result is some(fit) {
    fit.family == family
      and fit.delta.describes(file, base.bytes)
      and fit.size == fit.delta.stored_size()
      and fit.size < limit
  }

  // Every statement that joins a family does so by a `Fit` from here.
  claim if result is not none { base.bytes.size <= 2 * file.size + 32_768 }

  if not bases.may_serve(base.bytes.size, file.size) { return none }
  delta = base.diff(file)
  size = delta.stored_size()
  if size < limit { Fit { family, delta, size } } else { none }
}

// Returns none unless a stored statement would be clearly smaller with this base. If it moved for
// less, the statements of its layout would be scattered, and each part would need a base.
pub fn better_fit(state: State, key: Key, family: Str, base: Base, file: [u8]) -> Fit? {
  claim if result is some(fit) {
    fit.family == family and fit.delta.describes(file, base.bytes)
  }

  fit = try fit_under(state.statement(key).stored_size(), family, base, file)
  current = state.deltas.get(key) else return fit
  if fit.delta.clearly_beats(current, file.size) { fit } else { none }
}

// Returns the differences from one of these families, if any are smaller than the file. A newer
// family has to be clearly better, so that the files that none of them suits stay together.
fn best_fit(state: State, families: [Text], file: [u8]) -> Fit? {
  claim if result is some(fit) { fit.delta.stored_size() < file.size }
  claim if books.are_right(state) and result is some(fit) { fit.suits(state, file) }

  var best: Fit? = none
  for family in families.sorted() {
    base = bases.read_whole(state, family)
    fit = fit_under(best?.size else file.size, family, Base(base), file) else continue
    if best is some(older) and not fit.delta.clearly_beats(older.delta, file.size) { continue }
    best = fit
  }

  best
}

// Where a file would go. With no fit, it would be the base of a new family.
pub type Plan {
  sketch: List<u64>,
  shortlist: List<Text>,
  choice: Choice,
  family_count: Int,
  pub readonly fit: Fit?,
}

pub spec fn Plan.suits(self, state: State, file: [u8]) -> Bool {
  if @fit is some(fit) { fit.suits(state, file) }
}

pub fn plan(state: State, file: [u8], sketch: [u64]) -> Plan {
  claim if books.are_right(state) { result.suits(state, file) }

  shortlist = similarity.shortlist(state, sketch, file.size)
  choice = similarity.choose(state, shortlist, file)
  fit = best_fit(state, choice.candidates, file)
  Plan { sketch, shortlist, choice, family_count: state.families.size(), fit }
}

// Returns how many bytes of bases were read to make the plan.
pub fn Plan.bytes_read(self, state: State) -> Int {
  (@choice.candidates + @choice.new_sketches.keys()).sum(id => state.family(id).base_size)
}

// Uploads that arrive together with a new layout all find no family. Looking again keeps them from
// founding one each. One that has just missed a new base would be left behind by its conversion.
fn Plan.is_current(self, state: State, size: Size) -> Bool {
  if @fit is some(fit) {
    if not state.is_open(fit.family) { return false }
    if state.families.size() == @family_count { return true }
  }

  similarity.shortlist(state, @sketch, size) == @shortlist
}

// Stores a statement. The plan has to be for this file, but may have been made before the change.
pub fn add(
  edit state: State,
  edit tx: Tx,
  key: Key,
  original: Original,
  file: [u8],
  planned: Plan,
) {
  require file.size == original.size
  claim if books.are_right(old state) { books.are_right(state) }
  claim if books.are_right(old state) { contents.others_unharmed(old state, state, key) }
  claim state.statements.row(key)?.original == original
  claim if books.are_right(old state) and planned.suits(old state, file) {
    contents.holds(state, key, file)
  }

  similarity.save_sketches(edit state, planned.choice)
  fit = if planned.is_current(state, file.size) {
    planned.fit
  } else {
    plan(state, file, planned.sketch).fit
  }

  if fit is some(found) {
    join(edit state, edit tx, key, original, found)
  } else {
    _ = found_family(edit state, edit tx, key, original, file, planned.sketch)
  }
}

pub fn join(edit state: State, edit tx: Tx, key: Key, original: Original, fit: Fit) {
  claim if books.are_right(old state) { books.are_right(state) }
  claim every family: Text, base: List<u8> {
    if bases.is_base(old state, family, base) { bases.is_base(state, family, base) }
  }

  claim if books.are_right(old state) { contents.others_unharmed(old state, state, key) }
  claim state.statements.row(key)?.original == original
  claim every file: List<u8> {
    if fit.suits(old state, file) and file.size == original.size {
      contents.holds(state, key, file)
    }
  }

  state.deltas.insert(key, fit.delta)
  enroll(edit state, key, original, fit.family, :delta(fit.size))
  if reviews.is_due(state.family(fit.family).next_position) { reviews.request(edit tx, fit.family) }
}

// Makes the statement the representative of a new family, and returns the family's id.
fn found_family(
  edit state: State,
  edit tx: Tx,
  key: Key,
  original: Original,
  file: [u8],
  sketch: [u64],
) -> Text {
  require file.size == original.size
  claim if books.are_right(old state) { books.are_right(state) }
  claim if books.are_right(old state) { contents.others_unharmed(old state, state, key) }
  claim state.statements.row(key)?.original == original and contents.holds(state, key, file)

  id = tx.new_id()
  state.add_family(id, Family { base_size: original.size })
  state.sketches.insert(id, copy sketch)
  bases.save(edit state, id, file)
  enroll(edit state, key, original, id, :base)
  id
}

fn enroll(edit state: State, key: Key, original: Original, id: Str, form: Form) {
  var family = state.family(id)
  statement = Statement { original, family: id, position: family.next_position, form }
  family.next_position += 1
  family.members += 1
  family.original_bytes += original.size
  family.delta_bytes += statement.delta_size()
  state.put_family(id, family)
  state.statements.insert(key, statement)
}

// Takes a statement out of the archive. Its family's base is kept until the last member has left.
pub fn leave(edit state: State, key: Key, statement: Statement) {
  proved require state.statements.row(key) == statement
  claim if books.are_right(old state) { books.are_right(state) }
  claim if books.are_right(old state) { contents.others_unharmed(old state, state, key) }
  claim every family: Text, base: List<u8> {
    if bases.is_base(old state, family, base) { bases.is_base(state, family, base) }
  }

  claim state.statements.row(key) is none
  claim state.statements.differs_only_at(old state.statements, key)
  claim state.deltas.differs_only_at(old state.deltas, key)
  claim every family: Text, number: Int {
    is_last = (old state).families.row(family) is some(row) and row.members <= 1
    if family != statement.family or not is_last {
      state.pages.row((family, number)) == (old state).pages.row((family, number))
    }
  }

  id = statement.family
  state.statements.remove(key)
  if statement.form is :base {
    state.sketches.remove(id)
    state.fine_sketches.remove(id)
  } else {
    state.deltas.remove(key)
  }

  proof books.empty_family_has_no_bytes(state, id)
  var family = state.family(id)
  family.members -= 1
  family.original_bytes -= statement.original.size
  family.delta_bytes -= statement.delta_size()
  if family.members > 0 { return state.put_family(id, family) }

  state.remove_family(id)
  bases.remove(edit state, id)
  prove if books.are_right(old state) { books.totals_are_right(state) }
  prove if books.are_right(old state) { books.is_counted(state, id) }
  prove if books.are_right(old state) {
    every other: Text { books.is_counted(state, other) }
  }
}

// Files a statement under another key, and returns its new row. It keeps its place in its family,
// which is all that families and proposals know it by. No purge so far covers it there.
pub fn refile(edit state: State, from: Key, to: Key, statement: Statement) -> Statement {
  proved require state.statements.row(from) == statement and state.statements.row(to) is none
  claim if books.are_right(old state) { books.are_right(state) }
  claim contents.is_moved(old state, state, from, to) and state.statements.row(to) == result
  claim result.original.earlier_purges == state.purges.size()
  claim every key: Key {
    if key != from and key != to {
      state.statements.row(key) == (old state).statements.row(key)
        and contents.is_unharmed(old state, state, key)
    }
  }

  // So the savings, the families and the proposals are as they were.
  claim identical(state, State { ..old state, statements: state.statements, deltas: state.deltas })

  var moved = copy statement
  moved.original.earlier_purges = state.purges.size()
  state.statements.remove(from)
  state.statements.insert(to, moved)
  if state.deltas.get(from) is some(delta) {
    state.deltas.remove(from)
    state.deltas.insert(to, delta)
  }

  moved
}

// Makes a member of one family the representative of a new one, and returns the new one's id.
pub fn promote(edit state: State, edit tx: Tx, key: Key, statement: Statement) -> Text {
  proved require state.statements.row(key) == statement
  claim if books.are_right(old state) { books.are_right(state) }
  claim if books.are_right(old state) { contents.all_unharmed(old state, state) }

  file = read(state, key, statement)
  leave(edit state, key, statement)
  found_family(edit state, edit tx, key, statement.original, file, fingerprints.of(file))
}

pub fn read(state: State, key: Key, statement: Statement) -> List<u8> {
  claim every file: List<u8> {
    if state.statements.row(key) == statement and contents.holds(state, key, file) {
      result == file
    }
  }

  read_if_intact(state, key, statement) else panic("a stored statement is damaged")
}

// Returns the whole statement, or none if that doesn't have the upload's hash.
pub fn read_if_intact(state: State, key: Key, statement: Statement) -> List<u8>? {
  file = read_range(state, key, statement, 0, statement.original.size)
  if sha256.sha256(file) == statement.original.sha256 { file } else { none }
}

// Returns the statement's bytes from `from` up to but not including `upto`.
pub fn read_range(
  state: State,
  key: Key,
  statement: Statement,
  from: Size,
  upto: Size,
) -> List<u8> {
  require from <= upto <= statement.original.size
  claim every file: List<u8>, base: List<u8> {
    if contents.stores(state, key, statement, file, base) { result == file[from..upto] }
  }

  // It takes one base, and no other statement.
  claim bases.read.calls.size <= 1
  claim before bases.read(_, family, _, _) { family == statement.family }

  if statement.form is :base { return bases.read(state, statement.family, from, upto) }

  delta = state.deltas.get(key) else panic("a statement's differences are saved with it")
  (start, end) = delta.base_range(from, upto)
  excerpt = bases.read(state, statement.family, start, end)
  delta.rebuild(Excerpt { start, bytes: excerpt }, from, upto)
}
