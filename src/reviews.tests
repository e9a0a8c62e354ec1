import ./benches { Bench }
import ./samples
import ./state { Status }

fn Bench.save_finding(edit self, family: Str, position: Int) {
  finding = Finding { position, estimated_saving: 1 }
  @change((state, tx) => save(edit state, edit tx, family, finding))
}

test "a later review updates the open proposal" {
  var bench = benches.drifted(2, 4)
  family = bench.statement(0).family
  for position in [2, 3] { bench.save_finding(family, position) }
  expect bench.state.proposals.all().values().map(proposal => proposal.position) == [3]
}

test "deleting its candidate or its family's base cancels a proposal, and blocks a late one" {
  for (deleted, status) in [(0, Status.canceled), (1, Status.proposed), (2, Status.canceled)] {
    var bench = benches.drifted(2, 4)
    family = bench.statement(0).family
    bench.save_finding(family, 2)
    bench.delete(deleted)
    bench.save_finding(family, 2)
    expect bench.state.proposals.all().values().map(proposal => proposal.status) == [status]
  }
}

// Returns whether `action` asks for a review of the family.
fn Bench.asks_for_review(edit self, family: Str, action: fn(edit Bench)) -> Bool {
  Reviews {}.remove_for(edit @tx, family)
  action(edit self)
  Reviews {}.count_for(@tx, family) > 0
}

test "a family is reviewed as it doubles, and then after every 256 statements" {
  var bench = Bench(), reviewed_at = List<Int>()
  layout = samples.noise(1, 100)
  bench.add(1, layout)
  family = bench.statement(1).family
  for joined in 2..=800 {
    if bench.asks_for_review(family, it => it.add(joined, layout)) { reviewed_at.push(joined) }
  }

  expect reviewed_at == [8, 16, 32, 64, 128, 256, 512, 768]
}

test "a family is reviewed again if it loses its candidate, even during the review" {
  var bench = benches.drifted(2, 4)
  family = bench.statement(0).family
  bench.save_finding(family, 2)
  expect bench.asks_for_review(family, it => it.delete(2))
  expect bench.asks_for_review(family, it => it.save_finding(family, 2))
}

test "another deletion brings on a review just while a proposal is waiting" {
  var bench = benches.drifted(4, 4)
  family = bench.statement(0).family
  expect not bench.asks_for_review(family, it => it.delete(1))
  id = bench.review(0) else panic("nothing was proposed")
  expect bench.asks_for_review(family, it => it.delete(2))
  bench.command(id, :accept)
  expect not bench.asks_for_review(family, it => it.delete(3))
}

test "a deletion between a review's reading and its saving brings on another" {
  var bench = benches.drifted(2, 4)
  family = bench.statement(0).family
  request(edit bench.tx, family)
  finding = drift.find_better_base(bench.state, family) else panic("nothing was found")
  bench.delete(if finding.position == 2 { 3 } else { 2 })

  // The first is the job that's about to save its finding.
  expect Reviews {}.count_for(bench.tx, family) == 2
}

fn Bench.waiting(self) -> Proposal {
  (_, proposal) = @state.waiting_proposal(@statement(0).family) else panic("none is waiting")
  proposal
}

// The sample has none of the last few members, so it would never try statement 99 by itself.
test "a review estimates the waiting candidate afresh, and keeps it only if it's the best" {
  var bench = Bench()
  (heading, terms) = (samples.noise(0, 1_000), samples.noise(1, 500))
  bench.add(0, heading)
  for i in 1..99 {
    bench.add(i, concat([heading, terms, samples.noise(i + 1, 50)]))
  }

  is_best = each(true, false)
  bench.add(99, concat([
    heading,
    if is_best { terms[..] } else { terms[..250] },
    samples.noise(100, 60),
  ]))
  bench.save_finding(bench.statement(0).family, 99)
  _ = bench.review(0)
  expect (bench.waiting().position == 99) == is_best
  expect 45_000 < bench.waiting().estimated_saving < 50_000
}

test "a proposal outlasts a long run of statements that it wouldn't help" {
  var bench = Bench()
  (heading, terms) = (samples.noise(0, 200), samples.noise(1, 100))
  for i in 0..1_000 {
    bench.add(i, concat([heading, if 10 <= i < 60 { terms[..] } else { terms[..0] }, "{i}"]))
    if i == 60 { expect bench.review(0) is not none }
  }

  expect bench.review(0) is not none and bench.waiting().estimated_saving > 2_500
}

test "a later review leaves an accepted proposal alone" {
  var bench = benches.drifted(2, 4)
  id = bench.review(0) else panic("nothing was proposed")
  bench.command(id, :accept)
  bench.command(id, each(:accept, :pause))
  accepted = bench.state.proposals.all().values()
  family = bench.statement(0).family
  bench.save_finding(family, 1)
  bench.change((state, tx) => save(edit state, edit tx, family, none))
  expect bench.state.proposals.all().values() == accepted
}
