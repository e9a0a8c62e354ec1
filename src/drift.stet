// Looks for a member of a family that would be a better base for some of the others. It tries a few
// candidates on a few samples, so it's quick even for a million members.
import ./archive
import ./delta { Base }
import ./state { State, Statement }

// A new layout shows first among the latest members, so they get a sample of their own.
const latest_count = 256

const sample_size = 12
const candidate_count = 4

// Any other base suits a few members slightly better by chance. That isn't drift, so a candidate
// has to shrink the sample's differences by this much.
const min_percent_gained = 10

// A better base, by its position in the family. The saving is net of storing that base whole.
pub data Finding { position: Int, estimated_saving: Int }

pub fn find_better_base(state: State, id: Str, first_span: Int = latest_count) -> Finding? {
  if not state.is_open(id) { return none }

  family = state.family(id)
  var findings = findings_among(state, id, 1, family.members - 1)

  // Drift among the latest members is followed back, to see how many of the earlier ones it
  // affects.
  var span = first_span
  while span < family.next_position - 1 {
    first = family.next_position - span
    latest = state.statements.all_by(it => it.place).under(id).from((id, first))
    found = findings_among(state, id, first, latest.count())
    if found.is_empty() { break }
    findings.append(found)
    span *= 4
  }

  findings
    .filter(finding => finding.estimated_saving > 0)
    .max_by(finding => finding.estimated_saving)
}

data Sampled { statement: Statement, file: List<u8> }

// Tries candidates from among the `population` members whose positions are `first` or later.
fn findings_among(state: State, id: Str, first: Int, population: Int) -> List<Finding> {
  // Those with the largest differences have drifted most, but the very largest may be a one-off.
  var sample = take_sample(state, id, first)
  sample.sort_by(member => -member.statement.delta_size())
  tried = min(candidate_count, sample.size)
  List
    .filled_by(tried, i => i * sample.size / tried)
    .filter_map(at => judge(sample, at, population))
}

// Returns members at evenly spaced positions, or all of them if there are few.
fn take_sample(state: State, id: Str, first: Int) -> List<Sampled> {
  span = state.family(id).next_position - first
  var sample = List<Sampled>(), unseen = first
  for i in 0..sample_size {
    position = max(unseen, first + span * i / sample_size)
    [(key, statement)] = state.members_from(id, position, 1) else break
    sample.push(Sampled { statement, file: archive.read(state, key, statement) })
    unseen = statement.position + 1
  }

  sample
}

// Returns none unless the sample's member `at` would be a clearly better base.
fn judge(sample: [Sampled], at: Size, population: Int) -> Finding? {
  candidate = sample[at].statement
  base = Base(sample[at].file)
  var stored = 0, gained = 0
  for i, member in sample {
    if i == at { continue }
    size = member.statement.delta_size()
    stored += size
    gained += max(size - base.diff(member.file).stored_size(), 0)  // It only moves if it gains.
  }

  if gained == 0 or gained * 100 < stored * min_percent_gained { return none }

  cost = candidate.original.size - candidate.delta_size()
  estimated_saving = gained * (population - 1) / (sample.size - 1) - cost
  Finding { position: candidate.position, estimated_saving }
}
