import ./benches { Bench }
import ./samples

fn finding_in(bench: Bench) -> Finding? { find_better_base(bench.state, bench.statement(0).family) }

test "a family that hasn't drifted gets no new base, at any size" {
  var bench = Bench()
  for i in 0..300 {
    bench.add(i, samples.statement(1, i))
    if i < 15 or i % 50 == 49 { expect finding_in(bench) is none }
  }
}

test "a statement in the new layout is found, with about the saving that it would bring" {
  bench = benches.drifted(20, 20)
  expect bench.state.families.size() == 1
  finding = finding_in(bench) else panic("nothing was found")
  expect finding.position >= 20

  drifted_bytes = List.filled_by(20, i => bench.statement(20 + i).delta_size()).sum()
  expect drifted_bytes / 3 < finding.estimated_saving < drifted_bytes
}

test "a single odd statement isn't worth a base" {
  expect finding_in(benches.drifted(10, 1)) is none
}

test "recent drift is found in a family that's mostly in the old layout" {
  set_time_limit(2m)
  expect finding_in(benches.drifted(900, 60)) is some(finding) and finding.position >= 900
}

test "old drift is found when the latest members suit the base" {
  var bench = benches.drifted(1, 150)
  for i in 151..151 + latest_count { bench.add(i, samples.statement(1, i)) }
  expect finding_in(bench) is some(finding) and 1 <= finding.position <= 150
}

test "a family that's retiring or gone gets no new base" {
  var bench = benches.drifted(5, 10)
  id = bench.statement(0).family
  bench.delete(0)
  expect find_better_base(bench.state, id) is none
  expect find_better_base(bench.state, "unknown") is none
}

test "the estimate covers recent drift that goes back beyond the latest members" {
  bench = benches.drifted(450, 88)
  finding = find_better_base(bench.state, bench.statement(0).family, first_span: 32)
    else panic("nothing was found")

  drifted_bytes = List.filled_by(88, i => bench.statement(450 + i).delta_size()).sum()
  expect drifted_bytes / 2 < finding.estimated_saving < drifted_bytes
}

// A wide sample is sure to have some customer twice, but a base would help only that customer.
test "a customer who happens to be sampled twice doesn't stand for others" {
  set_time_limit(2m)
  var bench = Bench()
  layout = samples.noise(0, 300)
  for i in 0..1_200 {
    bench.add(i, concat([layout, samples.noise(1 + i % 599, 100), "{i}"]))
    if i >= 700 and i % 50 == 0 { expect finding_in(bench) is none }
  }
}

test "a layout among 19 others is found, with about the saving that it would bring" {
  var bench = Bench()
  layouts = List.filled_by(20, i => concat([samples.noise(0, 300), samples.noise(i + 1, 300)]))
  for i in 0..400 { bench.add(i, concat([layouts[i % 20], "{i}"])) }
  finding =
    find_among_many_layouts(bench.state, bench.statement(0).family) else panic("nothing was found")

  saving = 19 * 300 - 300
  expect finding.position % 20 != 0 and saving / 3 < finding.estimated_saving < saving * 2
}
