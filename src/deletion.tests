import ./benches { Bench }
import ./samples

fn family_of(count: Int) -> Bench {
  var bench = Bench()
  for i in 0..count { bench.add(i, samples.statement(1, i)) }
  bench
}

test "the members of a deleted base are intact at every step, and stay one family" {
  var bench = family_of(80)
  id = bench.statement(0).family
  bench.delete(0)
  bench.expect_intact()

  expect bench.step()
  expect bench.state.family(id).members == 78 - steps.max_statements
  bench.expect_intact()

  bench.settle()
  expect bench.state.families.size() == 1 and not bench.state.families.has(id)
  expect bench.state.totals.stored_bytes < 5_000 + 78 * 280
}

test "a deleted base's own details are gone once its members have moved" {
  var bench = Bench()
  secret = "Zacharias Quill, 7 Xylophone Way"
  bench.add(0, concat([secret, samples.statement(1, 0)]))
  for i in 1..4 { bench.add(i, samples.statement(1, i)) }
  bench.delete(0)
  bench.settle()
  expect not bench.state.pages.all().values().any(page => page.contains(secret))
}

test "a member that resembles nothing else is stored whole, and isn't the successor" {
  var bench = Bench()
  (head, tail) = (samples.noise(1, 4_000), samples.noise(2, 1_000))
  bench.add(0, concat([head, tail]))
  for i in 1..3 { bench.add(i, concat([head, "{i}"])) }
  bench.add(3, tail)
  expect bench.state.families.size() == 1

  bench.delete(0)
  expect bench.statement(3).form is :delta(_)
  bench.settle()
  expect bench.statement(3).form is :base and bench.state.families.size() == 2
}

test "an upload that was planned for a base doesn't join it once it's deleted" {
  for count in 1..4 {
    var bench = family_of(count)
    (id, file) = (bench.statement(0).family, samples.statement(1, 9))
    plan = bench.plan(file)
    bench.delete(0)
    bench.add_as_planned(9, file, plan)
    expect bench.statement(9).family != id
    bench.settle()
  }
}

test "deleting everything leaves nothing, even if no step runs" {
  var bench = family_of(6)
  for i in [0, 5, 4, 1, 3, 2] {
    bench.delete(i)
    bench.expect_intact()
  }

  expect bench.state.families.size() == 0 and bench.state.sketches.size() == 0
}

test "a step handles fewer statements if their bases are large" {
  var bench = Bench()
  base = samples.noise(1, 1 << 20)
  for i in 0..7 { bench.add(i, concat([base, "{i}"])) }
  id = bench.statement(0).family
  bench.delete(0)
  expect bench.step() and bench.state.family(id).members == 2
}

type PartSize = Int where 100 <= it <= 3_000
type Layout = Int where 0 <= it <= 2
type RunSize = Int where 1 <= it <= 100
data Run { layout: Layout, size: RunSize }
type Runs = List<Run> where it.size <= 4

test "whatever else has joined, those that were like a deleted base stay as small" (
  shared_size: PartSize,
  own_size: PartSize,
  runs: Runs,
) {
  set_time_limit(5m)
  shared_part = samples.noise(0, max(shared_size, own_size / 2))
  layouts = List.filled_by(3, i => concat([shared_part, samples.noise(i + 1, own_size)]))
  var bench = Bench(), alike = List<Int>()
  bench.add(0, concat([layouts[0], "Customer 0"]))
  for run in runs {
    for number in bench.files.size..bench.files.size + run.size {
      bench.add(number, concat([layouts[run.layout], "Customer {number}"]))
      if run.layout == 0 { alike.push(number) }
    }
  }

  (sizes, stored) =
    (alike.map(number => bench.statement(number).delta_size()), bench.state.totals.stored_bytes)
  bench.delete(0)
  bench.settle()
  expect bench.state.totals.stored_bytes <= stored + stored / 10
  expect alike.count(number => bench.statement(number).form is :base) <= 1
  for i, number in alike { expect bench.statement(number).delta_size() <= sizes[i] + 8 }
}

// No one member has all that the others copy from this base.
test "members that were each like a part of a deleted base stay about as small" (
  logo_size: PartSize,
  own_size: PartSize,
) {
  set_time_limit(5m)
  (logo, parts) =
    (samples.noise(0, logo_size + own_size), List.filled_by(3, i => samples.noise(i + 1, own_size)))
  var bench = Bench()
  bench.add(0, concat([logo, parts[0], parts[1], parts[2]]))
  for i in 1..=150 { bench.add(i, concat([logo, parts[i % 3], "Customer {i}"])) }

  // Each part may need a base, and lose as much again before it gets one.
  stored = bench.state.totals.stored_bytes
  bench.delete(0)
  bench.settle()
  expect bench.state.totals.stored_bytes <= stored + 5 * bench.files[1].size
  expect bench.state.families.size() <= 3
}

test "a far larger member doesn't succeed a base, however much it copies" {
  var bench = family_of(6)
  bench.add(6, List.filled(20, samples.statement(1, 6)).flat_map(file => file))
  expect bench.state.families.size() == 1
  bench.delete(0)
  bench.settle()
  expect bench.state.families.size() == 1 and bench.statement(6).form is :delta(_)
}

// Statements tend to be deleted oldest first, and each change of base moves them all.
test "of members that are as good, one of the latest succeeds a base" {
  var bench = Bench()
  for i in 0..200 {
    bench.add(i, concat([samples.noise(0, 1_000), "Customer {i}"]))
  }

  bench.delete(0)
  expect List.filled_by(64, i => 136 + i).any(number => bench.statement(number).form is :base)
}
