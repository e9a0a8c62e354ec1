import ./benches { Bench }
import ./samples

fn family_of(count: Int) -> Bench {
  var bench = Bench()
  for i in 0..count { bench.add(i, samples.statement(1, i)) }
  bench
}

test "the members of a deleted base are intact at every step, and stay one family" {
  var bench = family_of(80)
  id = bench.statement(0).family
  bench.delete(0)
  bench.expect_intact()

  expect bench.step()
  expect bench.state.family(id).members == 78 - steps.max_statements
  bench.expect_intact()

  bench.settle()
  expect bench.state.families.size() == 1 and not bench.state.families.has(id)
  expect bench.state.totals.stored_bytes < 5_000 + 78 * 280
}

test "a deleted base's own details are gone once its members have moved" {
  var bench = Bench()
  secret = "Zacharias Quill, 7 Xylophone Way"
  bench.add(0, concat([secret, samples.statement(1, 0)]))
  for i in 1..4 { bench.add(i, samples.statement(1, i)) }
  bench.delete(0)
  bench.settle()
  expect not bench.state.pages.all().values().any(page => page.contains(secret))
}

test "a member that resembles nothing else is stored whole, and isn't the successor" {
  var bench = Bench()
  (head, tail) = (samples.noise(1, 4_000), samples.noise(2, 1_000))
  bench.add(0, concat([head, tail]))
  for i in 1..3 { bench.add(i, concat([head, "{i}"])) }
  bench.add(3, tail)
  expect bench.state.families.size() == 1

  bench.delete(0)
  expect bench.statement(3).form is :delta(_)
  bench.settle()
  expect bench.statement(3).form is :base and bench.state.families.size() == 2
}

test "an upload that was planned for a base doesn't join it once it's deleted" {
  for count in 1..4 {
    var bench = family_of(count)
    (id, file) = (bench.statement(0).family, samples.statement(1, 9))
    plan = bench.plan(file)
    bench.delete(0)
    bench.add_as_planned(9, file, plan)
    expect bench.statement(9).family != id
    bench.settle()
  }
}

test "deleting everything leaves nothing, even if no step runs" {
  var bench = family_of(6)
  for i in [0, 5, 4, 1, 3, 2] {
    bench.delete(i)
    bench.expect_intact()
  }

  expect bench.state.families.size() == 0 and bench.state.sketches.size() == 0
}

test "a step handles fewer statements if their bases are large" {
  var bench = Bench()
  base = samples.noise(1, 1 << 20)
  for i in 0..7 { bench.add(i, concat([base, "{i}"])) }
  id = bench.statement(0).family
  bench.delete(0)
  expect bench.step() and bench.state.family(id).members == 2
}
