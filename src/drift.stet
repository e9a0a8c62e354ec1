// Looks for a member of a family that would be a better base for some of the others. It tries a few
// candidates on a few samples, so it's quick even for a million members.
import ./archive
import ./delta { Base }
import ./state { Key, State, Statement }

// A new layout shows first among the latest members, so they get a sample of their own.
const latest_count = 256

const sample_size = 12
const candidate_count = 4

// Any other base suits a few members slightly better by chance. That isn't drift, so a candidate
// has to shrink the sample's differences by this much.
const min_percent_gained = 10

// A better base, by its position in the family. The saving is net of storing that base whole.
pub data Finding { position: Int, estimated_saving: Int }

// If the family has a waiting proposal, its candidate is among those that are tried.
pub fn find_better_base(state: State, id: Str, first_span: Int = latest_count) -> Finding? {
  if not state.is_open(id) { return none }

  members = state.family(id).members
  waiting = waiting_candidate(state, id)
  var findings = List<Finding>()

  // In a large family, the other samples may miss the drift that the candidate was proposed for.
  if waiting is some(candidate) and members > latest_count {
    (from, upto) = (candidate.rank - latest_count / 2, candidate.rank + latest_count / 2)
    neighbors = take_sample(state, id, max(from, 1), min(upto, members))
    if judge(state, candidate, neighbors) is some(finding) { findings.push(finding) }
  }

  findings.append(findings_among(state, take_sample(state, id, 1, members), waiting))

  // Drift among the latest members is followed back, to see how many of the earlier ones it
  // affects.
  var span = first_span
  while span < members - 1 {
    found = findings_among(state, take_sample(state, id, members - span, members), waiting)
    if found.is_empty() { break }
    findings.append(found)
    span *= 4
  }

  findings
    .filter(finding => finding.estimated_saving > 0)
    .max_by(finding => (finding.estimated_saving, finding.position == waiting?.statement.position))
}

// A member's rank counts the earlier ones that are still there. Positions have gaps where members
// have left, so a sample of those would overcount whoever comes after a gap.
data Member { rank: Int, key: Key, statement: Statement, file: List<u8> }

fn rank_at(state: State, id: Str, position: Int) -> Int {
  state.statements.all_by(it => it.place).under(id).before((id, position)).count()
}

fn read_member(state: State, id: Str, position: Int) -> Member {
  (key, statement) = state.member_at(id, position) else panic("that member hasn't left")
  Member {
    rank: rank_at(state, id, position),
    key,
    statement,
    file: archive.read(state, key, statement),
  }
}

fn position_of(state: State, id: Str, rank: Int) -> Int {
  family = state.family(id)
  var low = rank, high = rank + family.next_position - family.members
  while low < high {
    middle = (low + high) / 2
    if rank_at(state, id, middle + 1) > rank { high = middle } else { low = middle + 1 }
  }

  low
}

fn waiting_candidate(state: State, id: Str) -> Member? {
  (_, proposal) = try state.waiting_proposal(id)
  read_member(state, id, proposal.position)
}

// Some members, which stand for all those whose ranks are in `from..upto`.
data Sample { from: Int, upto: Int, members: List<Member> }

// Takes members of evenly spaced ranks, or all of them if there are few.
fn take_sample(state: State, id: Str, from: Int, upto: Int) -> Sample {
  count = min(sample_size, upto - from)
  ranks = List.filled_by(count, i => from + (upto - from) * i / count)
  Sample {
    from,
    upto,
    members: ranks.map(rank => read_member(state, id, position_of(state, id, rank))),
  }
}

// Tries a few of the sample's members as a base, and any candidate that's waiting.
fn findings_among(state: State, take sample: Sample, waiting: Member?) -> List<Finding> {
  // Those with the largest differences have drifted most, but the very largest may be a one-off.
  sample.members.sort_by(member => -member.statement.delta_size())
  size = sample.members.size
  tried = min(candidate_count, size)
  var findings = List
    .filled_by(tried, i => i * size / tried)
    .filter_map(at => judge(state, sample.members[at], sample))

  if waiting is some(candidate) and judge(state, candidate, sample) is some(finding) {
    findings.push(finding)
  }

  findings
}

// Returns none unless the candidate would be a clearly better base for the sample's other members.
fn judge(state: State, candidate: Member, sample: Sample) -> Finding? {
  base = Base(candidate.file)
  var compared = 0, stored = 0, gained = 0
  for member in sample.members {
    if member.rank == candidate.rank { continue }
    size = member.statement.delta_size()
    compared += 1
    stored += size
    if archive.better_fit(state, member.key, member.statement.family, base, member.file)
        is some(fit) {
      gained += size - fit.size  // It only moves if it gains.
    }
  }

  if gained == 0 or gained * 100 < stored * min_percent_gained { return none }

  is_among_them = sample.from <= candidate.rank < sample.upto
  others = sample.upto - sample.from - if is_among_them { 1 } else { 0 }
  cost = candidate.statement.original.size - candidate.statement.delta_size()
  Finding {
    position: candidate.statement.position,
    estimated_saving: gained * others / compared - cost,
  }
}
