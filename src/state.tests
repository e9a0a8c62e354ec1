// These tests break each rule in `State.rules` on purpose. The routes never do, so nothing else
// would notice if a rule were weakened or removed.
import ./benches { Bench, key }
import ./samples

// Starts from a family of three, whose base is statement 0. Returns the rule that the edit breaks.
fn broken_by(role: Int = access.admin_role, make_edit: fn(edit State, Str)) -> Text {
  var bench = Bench()
  for i in 0..3 { bench.add(i, samples.statement(1, i)) }
  var after = copy bench.state
  make_edit(edit after, bench.statement(0).family)
  var tx = saved_state.fake_tx("", Moment.epoch(), role)
  saved_state.run_rules(bench.state, after, edit tx)
  if tx.broken_rule is some(broken) { "{broken.text()}" } else { "nothing" }
}

test "a statement is never replaced by another" {
  expect broken_by((_, _) => {}) == "nothing"
  expect broken_by((state, _) => {
    _ = state.statements.update(key(1), row => row.original.sha256[0] ^= 1)
  }).contains("never replaced")
}

test "only an administrator's change removes a statement" {
  role = each(0, access.mailer_role, access.admin_role)
  broken = broken_by(role, (state, _) => archive.leave(edit state, key(1), state.statement(key(1))))
  expect if role == access.admin_role { broken == "nothing" } else { broken.contains("removes") }
}

// Orders a purge of a family of three, lets `prepare` alter that, and then makes a background edit.
// Returns the rule that the edit breaks.
fn broken_in_purge(prepare: fn(edit State, Str), make_edit: fn(edit State, Str)) -> Text {
  var bench = benches.drifted(3, 0)
  bench.state.retention = 7
  id = bench.order_purge(dry_run: false)
  prepare(edit bench.state, id)
  var after = copy bench.state
  make_edit(edit after, id)
  var tx = saved_state.fake_tx("", benches.now, 0)
  saved_state.run_rules(bench.state, after, edit tx)
  if tx.broken_rule is some(broken) { "{broken.text()}" } else { "nothing" }
}

fn State.edit_purge(edit self, id: Str, make_edit: fn(edit Purge)) {
  _ = @purges.update(id, purge => make_edit(edit purge))
}

fn State.purge_one(edit self, id: Str) {
  archive.leave(edit self, key(1), @statement(key(1)))
  @edit_purge(id, purge => purge.deleted += 1)
}

type Misfit = nothing | dry_run | earlier_date | earlier_order | canceled | retained | no_period

test "a purge removes only expired statements that its order covers" {
  misfit = each(Misfit.all)
  broken = broken_in_purge(
    (state, id) => match misfit {
      :nothing => {}
      :dry_run => state.edit_purge(id, purge => purge.order.dry_run = true)
      :earlier_date => state.edit_purge(id, purge => purge.order.through.day = 30)
      :earlier_order => state.edit_purge(id, purge => purge.order.earlier_purges = -1)
      :canceled => state.edit_purge(id, purge => purge.status = :canceled)
      :retained => state.retention = 13
      :no_period => state.retention = none
    },
    (state, id) => state.purge_one(id),
  )

  expect if misfit is :nothing { broken == "nothing" } else { broken.contains("removes") }
}

test "a purge counts just the statements that go" {
  expect broken_in_purge(
    (_, _) => {},
    (state, _) => { archive.leave(edit state, key(1), state.statement(key(1))) },
  ).contains("counts just")

  expect broken_in_purge(
    (_, _) => {},
    (state, id) => { state.edit_purge(id, purge => purge.deleted += 1) },
  ).contains("counts just")
}

test "a purge is as an administrator ordered it, and stays as it ended" {
  expect broken_in_purge((_, _) => {}, (state, id) => state.purges.remove(id)).contains("ordered")
  expect broken_in_purge(
    (_, _) => {},
    (state, id) => { state.edit_purge(id, purge => purge.order.through.year += 1) },
  ).contains("ordered")

  expect broken_in_purge(
    (state, id) => state.edit_purge(id, purge => purge.status = :canceled),
    (state, id) => state.edit_purge(id, purge => purge.status = :running),
  ).contains("ordered")

  for (role, earlier_purges) in [(0, 0), (access.admin_role, 1)] {
    order = PurgeOrder { through: key(0).1, dry_run: false, ordered_by: "", earlier_purges }
    expect broken_by(role, (state, _) => {
      state.purges.put("new", Purge { order, due: benches.now })
    }).contains("ordered")
  }
}

test "no purge covers a later upload" {
  var bench = Bench()
  bench.state.retention = 7
  _ = bench.order_purge(dry_run: false)
  var after = copy bench.state
  archive.add(edit after, edit bench.tx, key(0), benches.original("new"), "new", bench.plan("new"))
  saved_state.run_rules(bench.state, after, edit bench.tx)
  expect bench.tx.broken_rule is some(broken) and "{broken.text()}".contains("later upload")
}

test "a held statement is never removed, even along with its hold" {
  var bench = benches.drifted(3, 0)
  bench.hold(1)
  var after = copy bench.state
  archive.leave(edit after, key(1), bench.statement(1))
  if each(false, true) { after.holds.remove(("1", "court")) }
  saved_state.run_rules(bench.state, after, edit bench.tx)
  expect bench.tx.broken_rule is some(broken) and "{broken.text()}".contains("held")
}

type Escape = nothing | other_customer | other_date | other_upload | onto_its_twin

test "a held statement moves only within its hold, and as the same upload" {
  escape = each(Escape.all)
  var bench = benches.drifted(3, 0)
  (owner, date, _) = key(1)
  bench.state.holds.put((owner, "court"), Hold { from: date, through: date })
  to: Key = match escape {
    :other_customer => ("9", date, "b.txt")
    :other_date => (owner, date.with_day(30), "b.txt")
    else => (owner, date, "b.txt")
  }

  if escape is :onto_its_twin {
    file = samples.statement(1, 1)
    archive.add(edit bench.state, edit bench.tx, to, benches.original(file), file, bench.plan(file))
  }

  var after = copy bench.state
  if after.statements.get(to) is some(twin) { archive.leave(edit after, to, twin) }
  _ = archive.refile(edit after, key(1), to, bench.statement(1))
  if escape is :other_upload {
    _ = after.statements.update(to, row => row.original.media_type = "image/png")
  }

  saved_state.run_rules(bench.state, after, edit bench.tx)
  expect if escape is :nothing {
    bench.tx.broken_rule is none
  } else {
    bench.tx.broken_rule is some(broken) and "{broken.text()}".contains("held")
  }
}

test "only an administrator changes what's protected" {
  role = each(0, access.mailer_role, access.admin_role)
  for broken in [
    broken_by(role, (state, _) => state.retention = 1),
    broken_by(role, (state, _) => state.holds.put(("1", "court"), Hold {
      from: none,
      through: none,
    })),
  ] {
    expect if role == access.admin_role {
      broken == "nothing"
    } else {
      broken.contains("protected")
    }
  }
}

test "whatever is saved reads back as it was uploaded" {
  expect broken_by((state, _) => {
    _ = state.deltas.update(key(1), delta => delta.steps[0].from += 1)
  }).contains("reads back")

  expect broken_by((state, _) => state.deltas.remove(key(1))).contains("reads back")
  expect broken_by((state, _) => state.statements.remove(key(1))).contains("reads back")
  expect broken_by((state, _) => {
    _ = state.statements.update(key(1), row => row.form = :delta(1))
  }).contains("reads back")
}

// An upload is compared with its base before its change begins, and no proof spans the two.
test "an upload isn't saved if its base isn't the one that it was compared with" {
  (base, file) = (samples.statement(1, 0), samples.statement(1, 1))
  var other_base = copy base
  other_base[3_000] ^= 1

  var compared = Bench(), current = Bench()
  compared.add(0, base)
  current.add(0, other_base)
  expect compared.statement(0).family == current.statement(0).family

  var after = copy current.state
  archive.add(
    edit after,
    edit current.tx,
    key(1),
    benches.original(file),
    file,
    compared.plan(file),
  )
  saved_state.run_rules(current.state, after, edit current.tx)
  expect current.tx.broken_rule is some(broken) and "{broken.text()}".contains("reads back")
}

test "a base doesn't change while its family exists" {
  expect broken_by((state, id) => state.pages.remove((id, 0))).contains("base doesn't change")
  expect broken_by((state, id) => state.pages.put((id, 0), [])).contains("base doesn't change")
  expect broken_by((state, id) => state.pages.put((id, 1), [])).contains("base doesn't change")
}

test "a family is kept while it has members" {
  expect broken_by((state, id) => {
    state.families.remove(id)
    state.pages.remove((id, 0))
  }).contains("is kept while")
}

test "a family's sizes are the sums of its members'" {
  expect broken_by((state, id) => {
    _ = state.families.update(id, family => family.delta_bytes -= 1)
  }).contains("sums")

  expect broken_by((state, id) => {
    _ = state.families.update(id, family => family.original_bytes += 1)
  }).contains("sums")
}

test "the archive's totals are those of its families" {
  expect broken_by((state, _) => state.totals.statements += 1).contains("totals")
  expect broken_by((state, _) => state.totals.original_bytes += 1).contains("totals")
  expect broken_by((state, _) => state.totals.stored_bytes -= 1).contains("totals")
}
