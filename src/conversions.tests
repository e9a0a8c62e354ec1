import ./benches { Bench }
import ./samples

fn Bench.accept_proposal(edit self) -> Text {
  id = @review(0) else panic("nothing was proposed")
  @command(id, :accept)
  id
}

fn Bench.proposal(self, id: Str) -> Proposal { @state.proposals.get(id) else panic("no proposal") }

fn Bench.new_base(self) -> Int {
  @files.keys().first_where(i => i > 0 and @statement(i).form is :base) else panic("no new base")
}

test "a conversion moves just those that gain, in steps that can be paused" {
  var bench = benches.drifted(10, 90)
  source = bench.statement(0).family
  id = bench.accept_proposal()
  sizes = List.filled_by(100, i => bench.statement(i).stored_size())

  expect bench.step()
  expect bench.proposal(id).status is :converting and bench.statement(99).family == source
  bench.command(id, :pause)
  expect not bench.step()
  bench.expect_intact()

  bench.command(id, :accept)
  bench.settle()
  expect bench.proposal(id).status is :done and bench.proposal(id).conversion?.converted == 90
  for i, size in sizes {
    expect (bench.statement(i).family == source) == (i < 10)
    expect bench.statement(i).stored_size() <= size
  }

  bench.add(100, samples.statement(2, 100))
  expect bench.statement(100).family == bench.statement(99).family
  expect bench.review(0) is none and bench.review(99) is none
}

test "a base that everyone has left follows them" {
  var bench = benches.drifted(1, 10)
  _ = bench.accept_proposal()
  bench.settle()
  expect bench.state.families.size() == 1 and bench.statement(0).form is :delta(_)
}

test "a canceled conversion keeps what it has moved, and moves no more" {
  var bench = benches.drifted(2, 80)
  id = bench.accept_proposal()
  expect bench.step()
  bench.command(id, :cancel)
  expect not bench.step()
  expect bench.statement(2).family != bench.statement(0).family
  expect bench.statement(81).family == bench.statement(0).family
  expect apply(edit bench.state, edit bench.tx, id, :accept) fails error.Error { status: 409, .. }
  bench.expect_intact()
}

test "deleting either base ends a conversion, and damages nothing" {
  var bench = benches.drifted(2, 80)
  id = bench.accept_proposal()
  expect bench.step()
  bench.delete(each(0, bench.new_base()))
  bench.settle()
  expect bench.proposal(id).status is :canceled
}

test "deleting either base cancels a paused conversion, and its family can have another" {
  var bench = benches.drifted(2, 80)
  id = bench.accept_proposal()
  bench.command(id, :pause)
  source = bench.statement(0).family
  bench.delete(each(0, bench.new_base()))
  expect bench.proposal(id).status is :canceled and bench.state.open_proposal(source) is none
  bench.settle()
}

test "deleting a statement that has been converted doesn't cancel the conversion" {
  var bench = benches.drifted(2, 80)
  id = bench.accept_proposal()
  expect bench.step()
  bench.delete(if bench.new_base() == 2 { 3 } else { 2 })
  bench.settle()
  expect bench.proposal(id).status is :done
}

test "a conversion is canceled if its new base has moved to a later one" {
  var bench = benches.drifted(2, 10)
  id = bench.accept_proposal()
  bench.command(id, :pause)

  new_base = bench.new_base()
  for i in 20..24 {
    bench.add(i, concat([bench.files[new_base], samples.noise(1, 9_000)]))
  }

  later = bench.review(new_base) else panic("nothing was proposed")
  bench.command(later, :accept)
  bench.settle()
  expect bench.statement(new_base).form is :delta(_)

  bench.command(id, :accept)
  bench.settle()
  expect bench.proposal(id).status is :canceled
}

test "each command gives the status that it names, where it's allowed" {
  outcomes = Status.all.map(
    status => Command.all.map(command => status_after(status, command)?.name else "-").join(" ")
  )
  expect outcomes == [
    "converting - canceled",
    "converting paused canceled",
    "converting paused canceled",
    "- - -",
    "- - canceled",
  ]
}

test "an upload that was planned just before a proposal was accepted joins the new family" {
  var bench = benches.drifted(2, 10)
  file = samples.statement(2, 99)
  plan = bench.plan(file)
  _ = bench.accept_proposal()
  bench.add_as_planned(99, file, plan)
  bench.settle()
  expect bench.statement(99).family == bench.statement(bench.new_base()).family
}
