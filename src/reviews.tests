import ./benches { Bench }
import ./samples
import ./state { Status }

fn Bench.save_finding(edit self, family: Str, position: Int) {
  finding = Finding { position, estimated_saving: 1 }
  @change((state, tx) => save(edit state, edit tx, family, finding))
}

test "a later review updates the open proposal" {
  var bench = benches.drifted(2, 4)
  family = bench.statement(0).family
  for position in [2, 3] { bench.save_finding(family, position) }
  expect bench.state.proposals.all().values().map(proposal => proposal.position) == [3]
}

test "deleting its candidate or its family's base cancels a proposal, and blocks a late one" {
  for (deleted, status) in [(0, Status.canceled), (1, Status.proposed), (2, Status.canceled)] {
    var bench = benches.drifted(2, 4)
    family = bench.statement(0).family
    bench.save_finding(family, 2)
    bench.delete(deleted)
    bench.save_finding(family, 2)
    expect bench.state.proposals.all().values().map(proposal => proposal.status) == [status]
  }
}

// Returns whether `action` asks for a review of the family.
fn Bench.asks_for_review(edit self, family: Str, action: fn(edit Bench)) -> Bool {
  @tx = benches.admin_tx()
  action(edit self)
  Reviews {}.count_for(@tx, family) > 0
}

test "a family is reviewed as it doubles, and then after every 256 statements" {
  var bench = Bench(), reviewed_at = List<Int>()
  layout = samples.noise(1, 100)
  bench.add(1, layout)
  family = bench.statement(1).family
  for joined in 2..=800 {
    if bench.asks_for_review(family, it => it.add(joined, layout)) { reviewed_at.push(joined) }
  }

  expect reviewed_at == [8, 16, 32, 64, 128, 256, 512, 768]
}

test "a family is reviewed again if it loses its candidate, even during the review" {
  var bench = benches.drifted(2, 4)
  family = bench.statement(0).family
  bench.save_finding(family, 2)
  expect not bench.asks_for_review(family, it => it.delete(1))
  expect bench.asks_for_review(family, it => it.delete(2))
  expect bench.asks_for_review(family, it => it.save_finding(family, 2))
}

test "a later review leaves an accepted proposal alone" {
  var bench = benches.drifted(2, 4)
  id = bench.review(0) else panic("nothing was proposed")
  bench.command(id, :accept)
  bench.command(id, each(:accept, :pause))
  accepted = bench.state.proposals.all().values()
  bench.save_finding(bench.statement(0).family, 1)
  expect bench.state.proposals.all().values() == accepted
}
