import ./benches { Bench }
import ./samples

// Returns an archive of one family, whose statements have all expired.
fn expired_family(count: Int) -> Bench {
  var bench = benches.drifted(count, 0)
  bench.change((state, _) => state.retention = 7)
  bench
}

fn Bench.finish(edit self, id: Str) -> (Int, Int) {
  @settle()
  purge = @purge(id)
  expect purge.status is :done
  (purge.deleted, purge.spared)
}

test "a purge deletes in steps, and the rest are intact at each of them" {
  var bench = expired_family(150)
  for number in [7, 140] { bench.hold(number) }
  id = bench.order_purge(dry_run: false)
  for _ in 0..2 { bench.purge_step(id) }
  expect bench.purge(id).deleted == 1 + steps.max_statements  // The base has a step to itself.
  while bench.step() { bench.expect_intact() }
  expect bench.finish(id) == (148, 2) and bench.files.keys().sorted() == [7, 140]
}

test "a dry run counts the same way, and deletes nothing" {
  var bench = expired_family(150)
  bench.hold(7)
  expect bench.finish(bench.order_purge(dry_run: true)) == (149, 1) and bench.files.size == 150
}

test "a longer period protects whatever is left" {
  var bench = expired_family(150)
  id = bench.order_purge(dry_run: false)
  expect bench.step()
  left = bench.files.size
  bench.change((state, _) => state.retention = 100)
  expect bench.finish(id) == (150 - left, left) and bench.files.size == left
}

// Every change here has the same time, so an upload's time couldn't tell these apart.
test "a purge leaves what's uploaded after its order, and the next one takes it" {
  var bench = expired_family(3)
  id = bench.order_purge(dry_run: false)
  bench.delete(1)
  for number in [1, 9] { bench.add(number, samples.statement(1, 9)) }
  expect bench.finish(id) == (2, 0) and bench.files.keys().sorted() == [1, 9]
  expect bench.finish(bench.order_purge(dry_run: false)) == (2, 0)
}

test "a purge leaves what's refiled after its order, whichever side of its place that lands" {
  var bench = expired_family(5)
  id = bench.order_purge(dry_run: false)
  bench.purge_step(id)
  expect bench.purge(id).last_key == benches.key(0)
  bench.refile(1, -1)
  bench.refile(2, 9)
  expect bench.finish(id) == (3, 0) and bench.files.keys().sorted() == [-1, 9]
  expect bench.finish(bench.order_purge(dry_run: false)) == (2, 0)
}

test "a step deletes fewer statements if they're large" {
  var bench = expired_family(0)
  for i in 0..4 { bench.add(i, samples.noise(i, 3 << 20)) }
  id = bench.order_purge(dry_run: false)
  expect bench.step() and bench.purge(id).deleted == 3
}

test "a purged base has a successor at once, unless the step is late" {
  var bench = expired_family(5)
  for number in 1..5 { bench.hold(number) }
  (id, family, is_late) =
    (bench.order_purge(dry_run: false), bench.statement(0).family, each(false, true))
  bench.purge_step(id, is_late)
  bench.expect_intact()
  expect bench.state.families.size() == if is_late { 1 } else { 2 }

  expect bench.finish(id) == (1, 4)
  expect bench.state.families.size() == 1 and not bench.state.families.has(family)
}

test "a purge counts each statement once, while a conversion moves them" {
  var bench = benches.drifted(20, 130)
  bench.state.retention = 7
  proposal = bench.review(0) else panic("the family has drifted")
  for number in 0..150 by 10 { bench.hold(number + 1) }
  bench.command(proposal, :accept)
  id = bench.order_purge(dry_run: false)
  while bench.purge(id).status is :running {
    bench.purge_step(id)
    _ = bench.step()
    bench.expect_intact()
  }

  expect bench.finish(id) == (135, 15)
  expect bench.state.proposals.all().values().all(it => not it.status.is_open)
}
