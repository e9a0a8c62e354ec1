// The stored data, and the rules that every change to it has to pass.
import time
import server/saved_state { Tx }
import server/store { OnDisk, Table }
import ./access
import ./archive
import ./books
import ./contents
import ./delta { Delta }
import ./protection
import ./retention
import ./steps

const name_bytes = ascii_set_where(c => c is 'a'..='z' | 'A'..='Z' | '0'..='9' | '-' | '_' | '.')

// A customer's id, a statement's file name, or a hold's name.
pub type Name = Text where 1 <= it.size <= 128 and it.bytes.all(byte => name_bytes.has(byte))

pub data CustomerKey { hash: [u8; 32] }
pub data KeyIndexes { hash: store.Index<[u8; 32]> }

pub KeyIndexes is store.Indexes<Text, CustomerKey> {
  fn add_keys(edit self, _customer: Text, key: CustomerKey) { @hash.add_unique(key.hash) }
}

pub const max_statement_size = 8 << 20

pub type FileSize = Int where 0 <= it <= max_statement_size

// A statement's customer, date and file name.
pub type Key = (Text, time.Date, Text)

// What was uploaded. That never changes, except that a move counts as a later upload for purges.
pub data Original {
  size: FileSize,
  sha256: [u8; 32],
  media_type: Text,
  uploaded_at: Moment,
  earlier_purges: Int = 0,  // how many had been ordered when it came to this path
}

// A family's representative is stored whole, as its base. The others have a row in `deltas`.
pub type Form = base | delta(size: FileSize)

// `position` counts the statements that joined the family before this one.
pub data Statement { original: Original, family: Text, position: Int, form: Form }
  where if form is :delta(size) { size < original.size }

pub fn Statement.delta_size(self) -> FileSize {
  match @form {
    :base => 0
    :delta(size) => size
  }
}

pub fn Statement.stored_size(self) -> FileSize {
  if @form is :base { @original.size } else { @delta_size() }
}

pub data StatementIndexes { place: store.Index<(Text, Int)> }

pub StatementIndexes is store.Indexes<Key, Statement> {
  fn add_keys(edit self, _key: Key, statement: Statement) {
    @place.add_unique((statement.family, statement.position))
  }
}

// The statements that share one base, and their totals.
pub data Family {
  base_size: FileSize,
  members: Int = 0,
  original_bytes: Int = 0,
  delta_bytes: Int = 0,
  next_position: Int = 0,
  retiring_at: Moment? = none,  // If the representative was deleted, when more members will move.
  awaits_successor: Bool = false,  // whether one has yet to be chosen to take its place
  turn: Int = 0,  // its next step's, if it's retiring
  lost_bytes: Int = 0,  // how much its members have grown in moving, since one became a base
}

pub data FamilyIndexes { retiring: store.Due }

pub FamilyIndexes is store.Indexes<Text, Family> {
  fn add_keys(edit self, _id: Text, family: Family) {
    steps.line_up(edit @retiring, family.retiring_at else return, family.turn)
  }
}

pub fn Family.stored_bytes(self) -> Int { @base_size + @delta_bytes }

// The sums over all families.
pub data Totals { statements: Int = 0, original_bytes: Int = 0, stored_bytes: Int = 0 }

fn Totals.add(edit self, family: Family, sign: Int) {
  @statements += sign * family.members
  @original_bytes += sign * family.original_bytes
  @stored_bytes += sign * family.stored_bytes()
}

pub data SketchIndexes { fingerprint: store.Index<u64> }

pub SketchIndexes is store.Indexes<Text, List<u64>> {
  fn add_keys(edit self, _family: Text, sketch: List<u64>) {
    for fingerprint in sketch { @fingerprint.add(fingerprint) }
  }
}

pub table Status | is_open: Bool {
  proposed       | true
  converting     | true
  paused         | true
  done           | false
  canceled       | false
}

// How far an accepted proposal has got. Members from `end_position` on joined after the new family
// was founded, and so have had their choice.
pub data Conversion {
  target: Text,  // the new family
  next_position: Int,
  end_position: Int,
  converted: Int,
  saved_bytes: Int,
  due: Moment,
  turn: Int = 0,
}

// A proposal to make the family's member at `position` the base of a new family.
pub data Proposal {
  family: Text,
  position: Int,
  estimated_saving: Int,
  proposed_at: Moment,
  status: Status = :proposed,
  conversion: Conversion? = none,
}

pub data ProposalIndexes {
  open_for: store.Index<Text>,
  open_into: store.Index<Text>,
  waiting: store.Due,
}

pub ProposalIndexes is store.Indexes<Text, Proposal> {
  fn add_keys(edit self, _id: Text, proposal: Proposal) {
    if not proposal.status.is_open { return }
    @open_for.add_unique(proposal.family)
    conversion = proposal.conversion else return
    @open_into.add_unique(conversion.target)
    if proposal.status is :converting {
      steps.line_up(edit @waiting, conversion.due, conversion.turn)
    }
  }
}

pub type Years = Int where 1 <= it <= 100

// A legal hold on one customer's statements. An end that has no date is open.
pub data Hold { from: time.Date?, through: time.Date? }

pub fn Hold.covers(self, date: time.Date) -> Bool {
  (@from else date) <= date and date <= (@through else date)
}

// What an administrator ordered, which never changes.
pub data PurgeOrder { through: time.Date, dry_run: Bool, ordered_by: Text, earlier_purges: Int }

// Times can tie, and a clock can be set back, so the count of purges says which came first.
pub fn PurgeOrder.covers(self, key: Key, original: Original) -> Bool {
  key.1 <= @through and original.earlier_purges <= @earlier_purges
}

pub type PurgeStatus = running | done | canceled

// A dry run's `deleted` counts those that it would have deleted.
pub data Purge {
  order: PurgeOrder,
  status: PurgeStatus = :running,
  deleted: Int = 0,
  spared: Int = 0,
  last_key: Key? = none,  // how far it has got
  due: Moment,
  turn: Int = 0,
}

pub data PurgeIndexes { running: store.Index<Text>, waiting: store.Due }

pub PurgeIndexes is store.Indexes<Text, Purge> {
  fn add_keys(edit self, _id: Text, purge: Purge) {
    if purge.status is not :running { return }
    @running.add_unique("")  // They share one key, so only one can run.
    steps.line_up(edit @waiting, purge.due, purge.turn)
  }
}

pub type State {
  pub keys: Table<Text, CustomerKey, OnDisk, KeyIndexes> = Table(),  // by customer
  pub statements: Table<Key, Statement, OnDisk, StatementIndexes> = Table(),
  pub deltas: Table<Key, Delta, OnDisk> = Table(),
  pub families: Table<Text, Family, OnDisk, FamilyIndexes> = Table(),
  // each base's fingerprints
  pub sketches: Table<Text, List<u64>, OnDisk, SketchIndexes> = Table(),
  // many more of them, for the bases that have had to be told from lookalikes
  pub fine_sketches: Table<Text, List<u64>, OnDisk> = Table(),
  pub pages: Table<(Text, Int), List<u8>, OnDisk> = Table(),  // each family's base, in order
  pub proposals: Table<Text, Proposal, OnDisk, ProposalIndexes> = Table(),
  pub totals: Totals = Totals {},
  pub retention: Years? = none,
  pub holds: Table<(Text, Text), Hold, OnDisk> = Table(),  // by customer and name
  pub purges: Table<Text, Purge, OnDisk, PurgeIndexes> = Table(),
  pub last_turn: Int = 0,  // the latest that a step was given
}

pub State is store.Tables

// Returns a family that a saved row refers to.
pub fn State.family(self, id: Str) -> Family {
  @families.get(id) else panic("a family is kept while anything refers to it")
}

// Returns a statement that an index has just listed.
pub fn State.statement(self, key: Key) -> Statement {
  claim @statements.row(key) == result

  @statements.get(key) else panic("a statement that's listed is there")
}

// Saves a family's row, and keeps the totals in step.
pub fn State.put_family(edit self, id: Str, family: Family) {
  if @families.get(id) is some(earlier) { @totals.add(earlier, -1) }
  @totals.add(family, 1)
  @families.put(id, family)
}

pub fn State.add_family(edit self, id: Str, family: Family) {
  @totals.add(family, 1)
  @families.insert(id, family)
}

pub fn State.remove_family(edit self, id: Str) {
  @totals.add(@family(id), -1)
  @families.remove(id)
}

// Only a family that has its representative takes new members, and only those have sketches.
pub fn State.is_open(self, family: Str) -> Bool { @sketches.has(family) }

// Returns at most `limit` of a family's members, from a position on, in the order that they joined.
pub fn State.members_from(self, family: Str, position: Int, limit: Int) -> List<(Key, Statement)> {
  @statements.all_by(it => it.place).under(family).from((family, position)).limit(limit).to_list()
}

// Returns none if that member has left. The representative's position is 0.
pub fn State.member_at(self, family: Str, position: Int) -> (Key, Statement)? {
  @statements.find(it => it.place, (family, position))
}

pub fn State.open_proposal(self, family: Str) -> (Text, Proposal)? {
  @proposals.find(it => it.open_for, family)
}

// Returns the family's open proposal, unless it has been accepted.
pub fn State.waiting_proposal(self, family: Str) -> (Text, Proposal)? {
  (id, proposal) = try @open_proposal(family)
  if proposal.status is :proposed { (id, proposal) } else { none }
}

// Returns the proposal that founded this family, unless it has ended.
pub fn State.open_proposal_into(self, family: Str) -> (Text, Proposal)? {
  @proposals.find(it => it.open_into, family)
}

pub fn State.is_held(self, key: Key) -> Bool {
  claim result == protection.is_held(self, key)

  for (id, hold) in @holds.all().under(key.0).to_list() {
    prove @holds.row((key.0, id.1)) == hold
    if hold.covers(key.1) { return true }
  }

  false
}

// Returns whether every hold that covers one path covers the other too.
pub fn State.keeps_holds(self, from: Key, to: Key) -> Bool {
  claim result == protection.keeps_holds(self, from, to)

  for (id, hold) in @holds.all().under(from.0).to_list() {
    prove @holds.row((from.0, id.1)) == hold
    if hold.covers(from.1) and not (to.0 == from.0 and hold.covers(to.1)) { return false }
  }

  true
}

pub fn State.running_purge(self) -> (Text, Purge)? { @purges.find(it => it.running, "") }

pub const database = saved_state.Database<State>.new()

pub State is saved_state.Stored {
  keeps_jobs = true

  fn rules(before: State, after: State, edit tx: Tx) {
    // A new table won't compile until it's listed here. Sketches only guide the search for a base.
    State {
      keys: _,
      statements,
      deltas,
      families,
      sketches: _,
      fine_sketches: _,
      pages,
      proposals: _,
      totals,
      retention: period,
      holds,
      purges,
      last_turn: _,
    } = after

    originals_fixed = statements.all_changes(before.statements, (_, was, now) => {
      was is none or now is none or was?.original == now?.original
    })

    tx.guard_rule("a statement is never replaced by another", originals_fixed)

    only_purged = statements.all_changes(before.statements, (key, _, now) => {
      now is not none or before.may_purge(key, tx.now)
    })

    tx.guard_rule(
      "only an administrator's change, or a purge that covers it, removes a statement",
      only_purged or access.may_delete(tx),
    )

    // So no other background work can remove a statement, even one that a purge covers.
    purged = purges.total_change(before.purges, it => if it.order.dry_run { 0 } else { it.deleted })
    tx.guard_rule(
      "a purge counts just the statements that go",
      purged == max(before.totals.statements - totals.statements, 0) or access.may_delete(tx),
    )

    orders_fixed = purges.all_changes(before.purges, (_, was, now) => match (was, now) {
      (_, none) => false
      (none, some(new)) =>
        access.may_delete(tx) and new.order.earlier_purges == before.purges.size()
      (some(earlier), some(later)) => earlier.status is :running and later.order == earlier.order
    })

    tx.guard_rule("a purge is as an administrator ordered it, and stays as it ended", orders_fixed)

    uploads_marked = statements.all_changes(before.statements, (_, was, now) => {
      was is not none or now?.original.earlier_purges == purges.size()
    })

    tx.guard_rule("no purge covers a later upload", uploads_marked)

    held_stay = statements.all_changes(before.statements, (key, _, now) => {
      now is not none or not before.is_held(key) or is_moved_within_holds(before, after, key)
    })

    tx.guard_rule("a held statement is never removed, or moved out of a hold", held_stay)

    protection_fixed =
      period == before.retention and holds.all_changes(before.holds, (_, _, _) => false)
    tx.guard_rule(
      "only an administrator changes what's protected",
      protection_fixed or access.may_delete(tx),
    )

    reads_back = statements.all_changes(before.statements, (key, _, _) => after.is_sound(key))
      and deltas.all_changes(before.deltas, (key, _, _) => after.is_sound(key))

    tx.guard_rule("whatever is saved reads back as it was uploaded", reads_back)

    bases_fixed = pages.all_changes(before.pages, ((family, _), was, now) => {
      (was is none and not before.families.has(family))
        or (now is none and not families.has(family))
    })

    tx.guard_rule("a base doesn't change while its family exists", bases_fixed)

    // A family that's missing counts as having no members.
    members_counted = adds_up(before, after, _ => 1, family => family.members)
    tx.guard_rule("a family counts its members, and is kept while it has any", members_counted)

    sizes_add_up = adds_up(before, after, row => row.original.size, family => family.original_bytes)
      and adds_up(before, after, row => row.delta_size(), family => family.delta_bytes)

    tx.guard_rule("a family's sizes are the sums of its members'", sizes_add_up)

    totals_add_up = families.total_change(before.families, family => family.members)
        == i128(totals.statements) - i128(before.totals.statements)
      and families.total_change(before.families, family => family.original_bytes)
        == i128(totals.original_bytes) - i128(before.totals.original_bytes)
      and families.total_change(before.families, family => family.stored_bytes())
        == i128(totals.stored_bytes) - i128(before.totals.stored_bytes)

    tx.guard_rule("the archive's totals are those of its families", totals_add_up)

    // These are proved for every route and job, including any that's added later. The guards above
    // stay, since an upload's plan is made before its change, and no proof spans the two.
    if not tx.skips_proof {
      proved require if books.are_right(before) { books.are_right(after) }

      // This doesn't call `access.may_delete`, or a slip there would change the rule with the code.
      proved require if books.are_right(before) and tx.role != access.admin_role {
        every key: Key {
          if protection.is_removed(before, after, key) {
            protection.is_purged(before, after, key, tx.now)
          }
        }
      }

      proved require if books.are_right(before) {
        every key: Key {
          if protection.is_held(before, key) and protection.is_removed(before, after, key) {
            any to: Key {
              contents.is_moved(before, after, key, to) and protection.keeps_holds(before, key, to)
            }
          }
        }
      }

      proved require if books.are_right(before) {
        every key: Key {
          before.statements.row(key) is none
            or after.statements.row(key) is none
            or contents.is_unharmed(before, after, key)
        }
      }
    }
  }
}

fn State.may_purge(self, key: Key, now: Moment) -> Bool {
  (_, purge) = @running_purge() else return false
  not purge.order.dry_run
    and purge.order.covers(key, @statement(key).original)
    and retention.standing(@retention, key.1, now) is :expired
}

// A statement that has left its path is known by its place in its family, which is never reused.
fn is_moved_within_holds(before: State, after: State, from: Key) -> Bool {
  was = before.statement(from)
  (to, now) = after.member_at(was.family, was.position) else return false
  not before.statements.has(to)
    and now.original == Original { ..was.original, earlier_purges: now.original.earlier_purges }
    and before.keeps_holds(from, to)
}

// Returns whether what's saved under this key has its recorded size, and rebuilds the upload.
fn State.is_sound(self, key: Key) -> Bool {
  saved_size = @deltas.read(key, delta => delta.stored_size())
  statement = @statements.get(key) else return saved_size is none
  has_its_size = match statement.form {
    :base => saved_size is none
    :delta(size) => saved_size == size
  }

  has_its_size and archive.read_if_intact(self, key, statement) is not none
}

inline fn adds_up(
  before: State,
  after: State,
  amount: fn(Statement) -> Int,
  total: fn(Family) -> Int,
) -> Bool {
  after.statements.totals_match(
    before.statements,
    key: statement => statement.family,
    amount,
    totals: after.families,
    totals_before: before.families,
    total,
  )
}
