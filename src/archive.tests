import /test/support/mailings
import ./benches { Bench }
import ./samples

test "similar files form a family, and unrelated ones don't" {
  var bench = Bench()
  for i in 0..10 {
    bench.add(i, samples.statement(1, i))
    bench.add(100 + i, samples.noise(i, 2_000))
  }

  bench.expect_intact()
  family = bench.state.family(bench.statement(0).family)
  expect bench.state.families.size() == 11
  expect family.members == 10 and family.delta_bytes < 9 * 280
}

test "a file joins the family that suits it best" {
  var bench = Bench()
  parts = List.filled_by(6, i => samples.noise(i, 3_000))
  for i, part in parts { bench.add(i, part) }
  bench.add(9, concat([parts[4][..1_000], parts[1], parts[5][..1_500]]))
  expect bench.statement(9).family == bench.statement(1).family
  bench.expect_intact()
}

test "each of a dozen products that share their small print keeps to its own family" {
  var bench = Bench()
  for product in 0..12 {
    for i in 10 * product..10 * product + 6 { bench.add(i, product_statement(product, i)) }
    if bench.review(10 * product) is some(proposal) { bench.command(proposal, :accept) }
    bench.settle()
  }

  expect bench.state.families.size() == 12
  for product in 0..12 {
    bench.add(200 + product, product_statement(product, 200))
    expect bench.statement(200 + product).family == bench.statement(10 * product).family
  }
}

fn product_statement(product: Int, person: Int) -> List<u8> {
  concat([samples.noise(0, 3_000), samples.noise(product + 1, 1_000), "{person}"])
}

// Founds a family, as an accepted proposal would, even if the file could have joined another.
fn Bench.add_base(edit self, number: Int, file: [u8]) {
  (key, original) = (benches.key(number), benches.original(file))
  _ = found_family(edit @state, edit @tx, key, original, file, fingerprints.of(file))
  @files[number] = copy file
}

// A layout has some of the bank's passages of small print, and then some text of its own.
type OwnSize = Int where 50 <= it <= 1_000
data Design { passages: [Bool; 4], own_size: OwnSize }

fn Design.file(self, number: Int) -> List<u8> {
  var file = samples.noise(0, 1_000)
  for i, is_used in @passages {
    if is_used { file.extend(samples.noise(i + 1, 500)) }
  }

  concat([file, samples.noise(number + 10, @own_size)])
}

// There may be any number of bases here, so one that has no fingerprint of its own may be missed.
test "a file finds its own layout's base, whatever other bases there are" (designs: List<Design>) {
  set_time_limit(2m)
  var bench = Bench()
  bases = List.filled_by(designs.size, i => designs[i].file(i))
  sketches = bases.map(base => fingerprints.of(base))
  for i, base in bases { bench.add_base(i, base) }

  for i, base in bases {
    file = concat([base, "Ann"])
    has_its_own = fingerprints.of(file).any(it => sketches.count(sketch => sketch.has(it)) == 1)
    if has_its_own {
      expect bench.plan(file).fit?.family == bench.statement(i).family
    }
  }
}

type FontsSize = Int where 1_000 <= it <= 30_000
type Percent = Int where 0 <= it <= 100

// Where a layout's own text comes among the fonts, and how long the personal details are in its
// base and in another statement. All are percentages of the fonts' size.
data Lookalike { own_at: Percent, in_base: Percent, in_statement: Percent }

// The layout's own text is just over 1% of the longer of those two files.
fn Lookalike.file(self, fonts: [u8], number: Int, is_base: Bool) -> List<u8> {
  longest = fonts.size + fonts.size * max(@in_base, @in_statement) / 100
  own = samples.noise(number + 1, longest / 99 + 1)
  (person, percent) = if is_base { (number + 100, @in_base) } else { (number + 200, @in_statement) }
  at = fonts.size * @own_at / 100
  concat([fonts[..at], own, fonts[at..], samples.noise(person, fonts.size * percent / 100)])
}

test "among 20 layouts that have 1% of their bytes to themselves, a statement finds its own" (
  size: FontsSize,
  layouts: [Lookalike; 20],
) {
  set_time_limit(5m)
  var bench = Bench()
  fonts = samples.noise(0, size)
  for i, layout in layouts { bench.add_base(i, layout.file(fonts, i, is_base: true)) }
  for i, layout in layouts {
    bench.add(100 + i, layout.file(fonts, i, is_base: false))
    expect bench.statement(100 + i).family == bench.statement(i).family
  }
}

// Returns an archive with a base for each of `count` layouts that differ in 1% of their bytes.
fn with_lookalikes(count: Int) -> Bench {
  var bench = Bench()
  for layout in 0..count { bench.add_base(layout, lookalike(layout, "Ann")) }
  bench
}

fn lookalike(layout: Int, person: Str) -> List<u8> {
  concat([samples.noise(0, 9_900), samples.noise(layout + 1, 101), person])
}

test "a statement finds its own base among 64 lookalikes" {
  var bench = with_lookalikes(64)
  for layout in 0..64 {
    bench.add(100 + layout, lookalike(layout, "Bo"))
    expect bench.statement(100 + layout).family == bench.statement(layout).family
  }
}

test "a fine sketch is made once, when it's first needed, and goes with its base" {
  var bench = with_lookalikes(8)
  expect bench.state.fine_sketches.size() == 0

  // One base is deleted between the plan and its change.
  file = lookalike(8, "Bo")
  plan = bench.plan(file)
  bench.delete(0)
  bench.add_as_planned(8, file, plan)
  expect bench.state.fine_sketches.size() == 7 and bench.plan(file).choice.new_sketches.is_empty()

  for number in reverse 1..=8 { bench.delete(number) }
  expect bench.state.fine_sketches.size() == 0
}

test "the members of a deleted base find its successor among lookalikes" {
  var bench = with_lookalikes(20)
  for i in 100..104 { bench.add(i, lookalike(0, "{i}")) }
  bench.delete(0)
  bench.settle()
  for i in 100..103 {
    expect bench.statement(i).family == bench.statement(103).family
  }
}

test "differences are used only when they're smaller than the file" {
  file = samples.statement(1, 1)
  base = samples.statement(1, 0)
  size = Base(base).diff(file).stored_size()
  expect fit_under(size, "f", Base(base), file) is none
  expect fit_under(size + 1, "f", Base(base), file)?.size == size

  var bench = Bench()
  bench.add(0, base)
  expect best_fit(bench.state, [bench.statement(0).family], samples.noise(1, 500)) is none
}

test "files that were planned before their family existed still join it" {
  var bench = Bench()
  files = List.filled_by(3, i => samples.statement(1, i))
  plans = files.map(file => bench.plan(file))
  for i, file in files { bench.add_as_planned(i, file, plans[i]) }
  expect bench.state.families.size() == 1
  bench.expect_intact()
}

test "differences can copy from any page of a base" {
  var bench = Bench()
  base = samples.noise(1, 100_000)
  bench.add(0, base)
  bench.add(1, concat([base[60_000..], "moved", base[..60_000]]))
  expect bench.statement(1).delta_size() < 50
  bench.expect_intact()
}

// With this text, a small statement has a fingerprint of a large one.
fn with_rows(rows: Int, person: Int) -> List<u8> {
  mailings.text_file(mailings.prose(4, 0, 3_000), rows, mailings.prose(4, 1, 17_000), person)
}

// slow/after_large.stet times this.
test "small statements aren't compared with a large base, even if it has small members" {
  set_time_limit(2m)
  var bench = Bench()
  large = with_rows(145_000, 0)
  bench.add(0, large)

  // An earlier build let these join.
  base = Base(large)
  for i in 100..each(100, 103) {
    file = with_rows(10, i)
    delta = base.diff(file)
    fit = Fit { family: bench.statement(0).family, size: delta.stored_size(), delta }
    join(edit bench.state, edit bench.tx, benches.key(i), benches.original(file), fit)
    bench.files[i] = file
  }

  stored = bench.state.totals.stored_bytes
  for i in 1..=10 {
    expect bench.plan(with_rows(10, i)).bytes_read(bench.state) < 21_000
    bench.add(i, with_rows(10, i))
  }

  expect bench.state.totals.stored_bytes - stored < 21_000 + 9 * 600
  bench.expect_intact()
}

type Padding = Int where 0 <= it <= 300
type Way = uploaded | proposed | as_successor

// Padding adds no fingerprints, so files of any size look alike.
fn padded(layout: Int, person: Int, kilobytes: Padding) -> List<u8> {
  concat([samples.statement(layout, person), List.filled(kilobytes * 1_024, u8(' '))])
}

test "however a file became a base, no other has to read much more than its own size" (
  way: Way,
  first: Padding,
  others: [Padding; 4],
) {
  set_time_limit(5m)
  var bench = Bench()
  if way is not :uploaded { bench.add(9, samples.statement(1, 9)) }
  bench.add(0, padded(2, 0, first))
  for i, padding in others { bench.add(i + 1, padded(2, i + 1, padding)) }

  match way {
    :uploaded => {}
    :proposed => if bench.review(9) is some(proposal) { bench.command(proposal, :accept) }
    :as_successor => bench.delete(9)
  }

  bench.settle()
  for number, file in bench.files {
    most = 2 * file.size + 32_768
    expect bench.state.family(bench.statement(number).family).base_size <= most
    expect bench.plan(file).bytes_read(bench.state) <= bench.state.families.size() * most
  }
}

test "a refiled statement keeps its place in its family, even as the base" {
  var bench = benches.drifted(3, 0)
  number = each(0, 1)
  (statement, totals) = (bench.statement(number), copy bench.state.totals)
  bench.refile(number, 9)
  bench.expect_intact()
  expect bench.statement(9) == statement and bench.state.totals == totals
}

test "a member of a deleted base can be refiled while it waits for another" {
  var bench = benches.drifted(4, 0)
  family = bench.statement(0).family
  bench.delete(0)
  for number in 1..4 { bench.refile(number, 10 + number) }
  expect bench.state.family(family).members == 2
  bench.settle()
  expect not bench.state.families.has(family)
}

type Layout = Int where 0 <= it < 4

type Event =
  | upload(Layout)
  | upload_several(Layout)
  | upload_bytes(List<u8>)
  | delete(u8)
  | delete_base(u8)
  | refile(u8)
  | accept_review(u8)
  | cancel_review(u8)
  | pause_all
  | resume_all
  | order_purge(dry_run: Bool)
  | hold(u8)
  | release(u8)
  | step
  | purge_step

fn Bench.pick(self, choice: u8, is_wanted: fn(Statement) -> Bool) -> Int? {
  numbers = @files.keys().filter(number => is_wanted(@statement(number)))
  if numbers.is_empty() { none } else { numbers[Int(choice) % numbers.size] }
}

fn Bench.delete_unless_held(edit self, number: Int) {
  if not @held.has(number) { @delete(number) }
}

fn Bench.play(edit self, event: Event, unused: Int) {
  match event {
    :upload(layout) => @add(unused, samples.statement(layout, unused))
    :upload_several(layout) => for i in unused..unused + 4 { @add(i, samples.statement(layout, i)) }
    :upload_bytes(file) => @add(unused, file)
    :delete(choice) => @delete_unless_held(@pick(choice, _ => true) else return)
    :delete_base(choice) => @delete_unless_held(@pick(choice, row => row.form is :base) else return)
    :refile(choice) => {
      number = @pick(choice, _ => true) else return
      if not @held.has(number) { @refile(number, unused) }
    }
    :accept_review(choice) | :cancel_review(choice) => {
      proposal = @review(@pick(choice, _ => true) else return) else return
      @command(proposal, if event is :accept_review(_) { :accept } else { :cancel })
    }
    :pause_all | :resume_all => for (id, proposal) in @state.proposals.all().to_list() {
      if proposal.status is not (:converting | :paused) { continue }
      @command(id, if event is :pause_all { :pause } else { :accept })
    }
    :order_purge(dry_run) => if @state.running_purge() is none { _ = @order_purge(dry_run) }
    :hold(choice) => @hold(@pick(choice, _ => true) else return)
    :release(choice) => @release(@pick(choice, _ => true) else return)
    :step => { _ = @step() }
    :purge_step => @purge_step((@state.running_purge() else return).0)
  }
}

test "after any history, the archive has what a plain one would" (events: List<Event>) {
  set_time_limit(10m)
  var bench = benches.drifted(2, 4)
  bench.state.retention = 7
  for i, event in events {
    bench.play(event, 10 + 4 * i)
    bench.expect_intact()
  }

  bench.settle()
  for number in bench.files.keys() {
    bench.release(number)
    bench.delete(number)
  }

  bench.expect_intact()
  expect bench.state.proposals.all().values().all(proposal => not proposal.status.is_open)
}
