// These tests compare an archive whose proposals are all accepted with one that has a base for each
// layout. slow/many_layouts.stet does that at the real size.
import random
import /test/support/mailings
import ./benches { Bench }
import ./samples

type Order = in_rotation | shuffled | in_runs
type LayoutCount = Int where 2 <= it <= 20
type Copies = Int where 8 <= it <= 30

// What a layout has to itself: random bytes, a text, or just the wording of its rows.
type Kind = bytes | text | row_wording

data Mailing { layouts: LayoutCount, copies: Copies, order: Order, kind: Kind, seed: u8 }

// Returns each statement's layout and file.
fn Mailing.statements(self) -> List<(Int, List<u8>)> {
  var chosen = List.filled_by(@layouts * @copies, i => {
    if @order is :in_runs { i / @copies } else { i % @layouts }
  })

  var rng = random.new(u64(@seed))
  if @order is :shuffled { rng.shuffle(edit chosen) }

  small_print = mailings.prose(@seed, 0, 1_500)
  own_texts = List.filled_by(@layouts, layout => mailings.prose(@seed, layout + 1, 2_000))
  List.filled_by(chosen.size, i => {
    own = own_texts[chosen[i]]
    (
      chosen[i],
      match @kind {
        :bytes => concat([small_print, samples.noise(chosen[i], 2_000), "Customer {i}"])
        :text => mailings.text_file(own, 2, small_print, i)
        :row_wording => concat([
          small_print,
          List.filled_by(30, _ => "{own[..60]}{rng.below(1_000_000)}").join(""),
        ])
      },
    )
  })
}

fn stored_with_a_base_each(statements: [(Int, List<u8>)]) -> Int {
  var benches = Map<Int, Bench>()
  for i, (layout, file) in statements {
    benches.get_or_insert_by(layout, () => Bench()).add(i, file)
  }

  benches.values().sum(bench => bench.state.totals.stored_bytes)
}

// Reviews every family, and carries out what's proposed. Returns whether anything was.
fn Bench.accept_all(edit self) -> Bool {
  bases = @files.keys().filter(number => @statement(number).form is :base)
  proposals = bases.filter_map(number => @review(number))
  for proposal in proposals { @command(proposal, :accept) }
  while @step() {}
  not proposals.is_empty()
}

// Proposals are also accepted during the mailing, at each multiple of `interval`.
fn expect_tended(mailing: Mailing, interval: Int) {
  statements = mailing.statements()
  var bench = Bench()
  for i, (_, file) in statements {
    bench.add(i, file)
    if (i + 1) % interval == 0 { _ = bench.accept_all() }
  }

  while bench.state.proposals.size() <= 40 and bench.accept_all() {}
  expect bench.state.proposals.size() <= 2 * mailing.layouts
  expect bench.state.totals.stored_bytes <= 2 * stored_with_a_base_each(statements)
  bench.expect_intact()
}

type Interval = Int where 10 <= it <= 1_000

test "accepting every proposal gives up to 20 layouts the space of a base each" (
  mailing: Mailing,
  interval: Interval,
) {
  set_time_limit(10m)
  expect_tended(mailing, interval)
}

test "20 layouts get their bases, whether proposals are accepted after the mailing or during it" {
  set_time_limit(10m)
  mailing = Mailing {
    layouts: 20,
    copies: 15,
    order: each(Order.all),
    kind: each(Kind.all),
    seed: 1,
  }

  expect_tended(mailing, interval: each(1_000, 40))
}
