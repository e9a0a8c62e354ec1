import ./benches { Bench }
import ./state { Status }

fn Bench.save_finding(edit self, family: Str, position: Int) {
  finding = Finding { position, estimated_saving: 1 }
  @change((state, tx) => save(edit state, edit tx, family, finding))
}

test "a later review updates the open proposal" {
  var bench = benches.drifted(2, 4)
  family = bench.statement(0).family
  for position in [2, 3] { bench.save_finding(family, position) }
  expect bench.state.proposals.all().values().map(proposal => proposal.position) == [3]
}

test "deleting its candidate or its family's base cancels a proposal, and blocks a late one" {
  for (deleted, status) in [(0, Status.canceled), (1, Status.proposed), (2, Status.canceled)] {
    var bench = benches.drifted(2, 4)
    family = bench.statement(0).family
    bench.save_finding(family, 2)
    bench.delete(deleted)
    bench.save_finding(family, 2)
    expect bench.state.proposals.all().values().map(proposal => proposal.status) == [status]
  }
}
