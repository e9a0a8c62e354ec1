// Looks for a member of a family that would be a better base for some of the others. It tries a few
// candidates on a few samples, so it's quick even for a million members.
import bytes
import random
import ./archive
import ./bases
import ./delta { Base }
import ./state { Key, State, Statement }

// A new layout shows first among the latest members, so they get a sample of their own.
const latest_count = 256

const sample_size = 12
const candidate_count = 4

// Any other base suits a few members slightly better by chance. That isn't drift, so a candidate
// has to shrink the sample's differences by this much.
const min_percent_gained = 10

// A better base, by its position in the family. The saving is net of storing that base whole.
pub data Finding { position: Int, estimated_saving: Int }

// If the family has a waiting proposal, its candidate is among those that are tried.
pub fn find_better_base(state: State, id: Str, first_span: Int = latest_count) -> Finding? {
  if not state.is_open(id) { return none }

  members = state.family(id).members
  waiting = waiting_candidate(state, id)
  var findings = List<Finding>()

  // In a large family, the other samples may miss the drift that the candidate was proposed for.
  if waiting is some(candidate) and members > latest_count {
    (from, upto) = (candidate.rank - latest_count / 2, candidate.rank + latest_count / 2)
    neighbors = take_sample(state, id, max(from, 1), min(upto, members))
    if judge(state, candidate, neighbors) is some(finding) { findings.push(finding) }
  }

  findings.append(findings_among(state, take_sample(state, id, 1, members), waiting))

  // Drift among the latest members is followed back, to see how many of the earlier ones it
  // affects.
  var span = first_span
  while span < members - 1 {
    found = findings_among(state, take_sample(state, id, members - span, members), waiting)
    if found.is_empty() { break }
    findings.append(found)
    span *= 4
  }

  findings.retain(finding => finding.estimated_saving > 0)
  if findings.is_empty() { return find_among_many_layouts(state, id) }

  waiting_position = waiting?.statement.position
  findings.max_by(finding => (finding.estimated_saving, finding.position == waiting_position))
}

// A member's rank counts the earlier ones that are still there. Positions have gaps where members
// have left, so a sample of those would overcount whoever comes after a gap.
data Member { rank: Int, key: Key, statement: Statement, file: List<u8> }

fn rank_at(state: State, id: Str, position: Int) -> Int {
  state.statements.all_by(it => it.place).under(id).before((id, position)).count()
}

fn read_member(state: State, id: Str, position: Int) -> Member {
  (key, statement) = state.member_at(id, position) else panic("that member hasn't left")
  Member {
    rank: rank_at(state, id, position),
    key,
    statement,
    file: archive.read(state, key, statement),
  }
}

fn position_of(state: State, id: Str, rank: Int) -> Int {
  family = state.family(id)
  var low = rank, high = rank + family.next_position - family.members
  while low < high {
    middle = (low + high) / 2
    if rank_at(state, id, middle + 1) > rank { high = middle } else { low = middle + 1 }
  }

  low
}

fn waiting_candidate(state: State, id: Str) -> Member? {
  (_, proposal) = try state.waiting_proposal(id)
  read_member(state, id, proposal.position)
}

// Some members, which stand for all those whose ranks are in `from..upto`.
data Sample { from: Int, upto: Int, members: List<Member> }

// Takes members of evenly spaced ranks, or all of them if there are few.
fn take_sample(state: State, id: Str, from: Int, upto: Int) -> Sample {
  count = min(sample_size, upto - from)
  ranks = List.filled_by(count, i => from + (upto - from) * i / count)
  Sample {
    from,
    upto,
    members: ranks.map(rank => read_member(state, id, position_of(state, id, rank))),
  }
}

// Those with the largest differences have drifted most, but the very largest may be a one-off. So
// candidates are spread over a list that's sorted by that, and this returns their places in it.
fn candidate_places(size: Size) -> List<Int> {
  tried = min(candidate_count, size)
  List.filled_by(tried, i => i * size / tried)
}

// Tries a few of the sample's members as a base, and any candidate that's waiting.
fn findings_among(state: State, take sample: Sample, waiting: Member?) -> List<Finding> {
  sample.members.sort_by(member => -member.statement.delta_size())
  var findings =
    candidate_places(sample.members.size).filter_map(at => judge(state, sample.members[at], sample))

  if waiting is some(candidate) and judge(state, candidate, sample) is some(finding) {
    findings.push(finding)
  }

  findings
}

fn judge(state: State, candidate: Member, sample: Sample) -> Finding? {
  is_among_them = sample.from <= candidate.rank < sample.upto
  others = sample.upto - sample.from - if is_among_them { 1 } else { 0 }
  estimate(state, candidate, sample.members, others)
}

// Returns none unless the candidate would be a clearly better base for these members, apart from
// itself. They stand for `others` in all.
fn estimate(state: State, candidate: Member, members: [Member], others: Int) -> Finding? {
  base = Base(candidate.file)
  var compared = 0, stored = 0, gained = 0
  for member in members {
    if member.rank == candidate.rank { continue }
    size = member.statement.delta_size()
    compared += 1
    stored += size
    if archive.better_fit(state, member.key, member.statement.family, base, member.file)
        is some(fit) {
      gained += size - fit.size  // It only moves if it gains.
    }
  }

  if gained == 0 or gained * 100 < stored * min_percent_gained { return none }

  cost = candidate.statement.original.size - candidate.statement.delta_size()
  Finding {
    position: candidate.statement.position,
    estimated_saving: gained * others / compared - cost,
  }
}

// One layout among many is too thinly spread for a small sample. But its members differ from the
// base in the same way, so a wide sample can be searched by its differences, with no file rebuilt.
const wide_sample_size = 128

// Fewer lookalikes than this may have been drawn by luck, and stand for no others.
const min_lookalikes = 3

data Drawn { key: Key, statement: Statement, excerpt: List<u8> }

fn find_among_many_layouts(state: State, id: Str) -> Finding? {
  members = state.family(id).members - 1
  drawn = draw_widely(state, id, members).sorted_by(it => -it.statement.delta_size())
  needed = if drawn.size < members { min_lookalikes } else { 1 }
  for at in candidate_places(drawn.size) {
    alike = lookalikes(state, drawn[at], drawn)
    if alike.size < needed { continue }

    count = min(sample_size, alike.size)
    sample = List.filled_by(count, i => read_member(state, id, alike[i * alike.size / count]))
    candidate = read_member(state, id, drawn[at].statement.position)
    others = alike.size * (members - 1) / (drawn.size - 1)
    if estimate(state, candidate, sample, others) is some(finding)
        and finding.estimated_saving > 0 {
      return finding
    }
  }

  none
}

// Draws one at random from each of some even stretches, since layouts may come in rotation.
fn draw_widely(state: State, id: Str, members: Int) -> List<Drawn> {
  count = min(wide_sample_size, members)
  var rng = random.new(u64(members))
  List.filled_by(count, i => {
    (from, upto) = (1 + members * i / count, 1 + members * (i + 1) / count)
    position = position_of(state, id, from + rng.below(upto - from))
    (key, statement) = state.member_at(id, position) else panic("that member hasn't left")
    Drawn { excerpt: excerpt_of(saved_delta(state, key)), key, statement }
  })
}

fn saved_delta(state: State, key: Key) -> List<u8> {
  state.deltas.read(key, delta => bytes.encode(delta)) else panic("only a base has no differences")
}

const piece_count = 16
const piece_size = 128

// Returns pieces from all over a member's differences, or all of them if they're short.
fn excerpt_of(saved: [u8]) -> List<u8> {
  var excerpt = List<u8>()
  for stretch in saved.chunks(max(saved.size.ceil_div(piece_count), piece_size)) {
    excerpt.extend(stretch.first_items(piece_size))
  }

  excerpt
}

// Returns the positions of the others that have a third of their differences in common with the
// candidate, and that it may serve.
fn lookalikes(state: State, candidate: Drawn, drawn: [Drawn]) -> List<Int> {
  saved = saved_delta(state, candidate.key)
  base = Base(saved)
  drawn
    .filter(
      other => other.key != candidate.key
        and bases.may_serve(candidate.statement.original.size, other.statement.original.size)
        and 3 * base.diff(other.excerpt).stored_size() <= 2 * other.excerpt.size
    )
    .map(other => other.statement.position)
}
