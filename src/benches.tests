// An archive for tests that need no server.
import bytes
import sha256
import time { Date }
import server/saved_state { Tx }
import ./access
import ./archive
import ./conversions
import ./deletion
import ./drift
import ./fingerprints
import ./purging
import ./reviews
import ./samples
import ./state { Hold, Key, Original, Purge, State, Statement, Totals }

// `files` is the plain version of the archive, which keeps every file whole. `awaiting` has those
// that the latest purge found there, and hasn't removed.
pub data Bench {
  state: State,
  tx: Tx,
  files: Map<Int, List<u8>>,
  held: Set<Int> = Set(),
  awaiting: Set<Int> = Set(),
}

// By now, a bench's statements have expired if the period is seven years.
pub const now = Date { year: 2040, month: 1, day: 1 }.start_of_day()

pub fn admin_tx() -> Tx { saved_state.fake_tx("admin:root", now, access.admin_role) }

pub fn Bench.new() -> Bench { Bench { state: State {}, tx: admin_tx(), files: Map() } }

// Returns an archive whose first statements are in one layout, and the rest in another.
pub fn drifted(in_old_layout: Int, in_new_layout: Int) -> Bench {
  var bench = Bench()
  for i in 0..in_old_layout + in_new_layout {
    bench.add(i, samples.statement(if i < in_old_layout { 1 } else { 2 }, i))
  }

  bench
}

pub fn key(number: Int) -> Key {
  ("{number}", Date { year: 2027, month: 1, day: 31 }, "a.txt")
}

pub fn original(file: [u8]) -> Original {
  Original {
    size: file.size,
    sha256: sha256.sha256(file),
    media_type: "text/plain",
    uploaded_at: now,
  }
}

pub fn Bench.statement(self, number: Int) -> Statement {
  @state.statements.get(key(number)) else panic("there's no statement {number}")
}

// Makes an edit as the store would, and fails the test if that breaks a rule.
pub fn Bench.change(edit self, make_edit: fn(edit State, edit Tx)) {
  before = copy @state
  make_edit(edit @state, edit @tx)
  saved_state.run_rules(before, @state, edit @tx)
  expect @tx.broken_rule is none
}

pub fn Bench.plan(self, file: [u8]) -> archive.Plan {
  archive.plan(@state, file, fingerprints.of(file))
}

pub fn Bench.add(edit self, number: Int, file: [u8]) { @add_as_planned(number, file, @plan(file)) }

pub fn Bench.add_as_planned(edit self, number: Int, file: [u8], plan: archive.Plan) {
  uploaded = Original { ..original(file), earlier_purges: @state.purges.size() }
  @change((state, tx) => archive.add(edit state, edit tx, key(number), uploaded, file, plan))
  @files[number] = copy file
}

pub fn Bench.delete(edit self, number: Int) {
  statement = @statement(number)
  @change((state, tx) => deletion.delete(edit state, edit tx, key(number), statement))
  _ = @files.swap_remove(number)
  _ = @awaiting.swap_remove(number)
}

pub fn Bench.refile(edit self, from: Int, to: Int) {
  statement = @statement(from)
  @change((state, _) => {
    _ = archive.refile(edit state, key(from), key(to), statement)
  })

  @files[to] = @files.swap_remove(from) else panic("there's no statement {from}")
  _ = @awaiting.swap_remove(from)
}

pub fn Bench.hold(edit self, number: Int) {
  @change((state, _) => state.holds.put(("{number}", "court"), Hold { from: none, through: none }))
  @held.add(number)
}

pub fn Bench.release(edit self, number: Int) {
  @change((state, _) => state.holds.remove(("{number}", "court")))
  _ = @held.swap_remove(number)
}

// Reviews a statement's family, and returns the id of its open proposal, if it then has one.
pub fn Bench.review(edit self, number: Int) -> Text? {
  family = @statement(number).family
  finding = drift.find_better_base(@state, family)
  @change((state, tx) => reviews.save(edit state, edit tx, family, finding))
  @state.open_proposal(family).map(((id, _)) => copy id)
}

pub fn Bench.command(edit self, proposal: Str, command: conversions.Command) {
  @change((state, tx) => {
    expect conversions.apply(edit state, edit tx, proposal, command) succeeds
  })
}

// Orders a purge through the date that every statement has, and returns its id.
pub fn Bench.order_purge(edit self, dry_run: Bool) -> Text {
  var id = ""
  @change((state, tx) => {
    id = purging.begin(edit state, edit tx, key(0).1, dry_run).0 catch _ { panic("it was refused") }
  })

  @awaiting = if dry_run { Set() } else { Set.of(@files.keys()) }
  id
}

pub fn Bench.purge(self, id: Str) -> Purge { @state.purges.get(id) else panic("it was ordered") }

// A purge's step has no role, so the rules decide what it may remove.
pub fn Bench.purge_step(edit self, id: Str, is_late: Bool = false) {
  var job = saved_state.fake_tx("", now, 0)
  before = copy @state
  purging.step(edit @state, edit @tx, id, is_late)
  saved_state.run_rules(before, @state, edit job)
  expect job.broken_rule is none

  gone = @files.keys().filter(number => not @state.statements.has(key(number)))
  for number in gone {
    expect @awaiting.has(number) and not @held.has(number)
    _ = @files.swap_remove(number)
    _ = @awaiting.swap_remove(number)
  }

  // When it's done, each of those that are left has been spared.
  purge = @purge(id)
  if purge.status is :done { expect @awaiting.size <= purge.spared }
}

// Takes one step of the background work, or returns false if there's none left.
pub fn Bench.step(edit self) -> Bool {
  if @state.families.all_by(it => it.retiring.index).keys() is [family, ..] {
    @change((state, tx) => deletion.step(edit state, edit tx, family))
  } else if @state.proposals.all_by(it => it.waiting.index).keys() is [proposal, ..] {
    @change((state, tx) => conversions.step(edit state, edit tx, proposal))
  } else if @state.running_purge() is some((purge, _)) {
    @purge_step(purge)
  } else {
    return false
  }

  true
}

pub fn Bench.settle(edit self) {
  while @step() {}
  @expect_intact()
  expect @state.families.all().keys().all(id => @state.member_at(id, 0) is not none)
}

pub fn Bench.expect_intact(self) {
  expect @state.statements.size() == @files.size

  // The totals are measured again here, from the rows that hold the bytes.
  page_bytes = @state.pages.all().values().sum(page => page.size)
  delta_bytes = @state.deltas.all().values().sum(delta => bytes.encode(delta).size)
  expect @state.totals == Totals {
    statements: @files.size,
    original_bytes: @files.values().sum(file => file.size),
    stored_bytes: page_bytes + delta_bytes,
  }

  for number, file in @files {
    statement = @statement(number)
    (from, upto) = (file.size / 3, file.size / 2)
    expect archive.read(@state, key(number), statement) == file
    expect archive.read_range(@state, key(number), statement, from, upto) == file[from..upto]
  }
}
