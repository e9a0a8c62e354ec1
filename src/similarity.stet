// Picks the few bases that a file is really compared with. Its sketch leads to the bases that are
// like it. If those look the same, as when layouts share their fonts, fine sketches tell them
// apart.
import ./bases
import ./fingerprints
import ./state { State }

// A fingerprint of a font or of small print may belong to any number of bases, so it only leads to
// the newest of them. Beyond those, a base is found by a fingerprint of its own, if it has one.
const max_shortlisted = 64

const max_candidates = 3

// A base is clearly worse than another if it lacks this many more of a file's fingerprints.
const clear_margin = 3

data Lookalike { family: Text, sketch: List<u64> }

// Returns the families whose sketches share the most fingerprints with a file's, best first. It has
// more than `max_candidates` only if the rest aren't clearly worse than the first.
pub fn shortlist(state: State, sketch: [u64], size: Size) -> List<Text> {
  ranked = lookalikes(state, sketch, size)
  best = Gaps(sketch, (ranked.first() else return []).sketch)
  var families = List<Text>()
  for rank, other in ranked.first_items(max_shortlisted) {
    if rank < max_candidates or Gaps(sketch, other.sketch).excess_over(best) < clear_margin {
      families.push(other.family)
    }
  }

  families
}

// Leaves out the bases that are too large for a file of this size.
fn lookalikes(state: State, sketch: [u64], size: Size) -> List<Lookalike> {
  var families = Set<Text>()
  for fingerprint in sketch {
    sharing = state.sketches.all_with_key(it => it.fingerprint, fingerprint)
    families.extend(sharing.reversed().limit(max_shortlisted).keys())
  }

  families.retain(family => bases.may_serve(state.family(family).base_size, size))

  // Ids sort by age, so the newer family wins a tie.
  var found = families.keys().sorted().reversed().map(family => Lookalike {
    family,
    sketch: state.sketches.get(family) else panic("a sketch that's listed is there"),
  })

  found.sort_by(other => -other.sketch.count(fingerprint => sketch.has(fingerprint)))
  found
}

// The families to compare a file with, and the fine sketches that had to be made to choose them.
pub data Choice { candidates: List<Text>, new_sketches: Map<Text, List<u64>> = Map() }

pub fn choose(state: State, shortlisted: [Text], file: [u8]) -> Choice {
  if shortlisted.size <= max_candidates { return Choice { candidates: shortlisted } }

  ours = fingerprints.fine(file)
  var gaps = List<Gaps>(), new_sketches = Map<Text, List<u64>>()
  for family in shortlisted {
    if state.fine_sketches.read(family, theirs => Gaps(ours, theirs)) is some(found) {
      gaps.push(found)
    } else {
      theirs = fingerprints.fine(bases.read_whole(state, family))
      gaps.push(Gaps(ours, theirs))
      new_sketches[family] = theirs
    }
  }

  // Those that tie stay in the shortlist's order.
  wins = gaps.map(one => gaps.count(other => other.excess_over(one) > 0))
  ranked = List.filled_by(shortlisted.size, i => i).sorted_by(i => -wins[i])
  var candidates = ranked[..max_candidates].map(i => copy shortlisted[i])

  // If none of them suits the file, it goes to the oldest, with the rest of its layout.
  if shortlisted.min() is some(oldest) and not candidates.has(oldest) {
    candidates[max_candidates - 1] = oldest
  }

  Choice { candidates, new_sketches }
}

// Most bases never need a fine sketch, so one is saved when it has first been made.
pub fn save_sketches(edit state: State, choice: Choice) {
  for family, sketch in choice.new_sketches {
    if state.is_open(family) { state.fine_sketches.put(family, sketch) }
  }
}

// Those of a file's fingerprints that aren't in a base's sketch. The base itself may have the ones
// that come after `last`, where its sketch ends.
data Gaps { missing: List<u64>, last: u64 }

fn Gaps.new(ours: [u64], theirs: [u64]) -> Gaps {
  var missing = List<u64>(), at = 0
  for fingerprint in ours {
    while at < theirs.size and theirs[at] < fingerprint { at += 1 }
    if theirs.get(at) != fingerprint { missing.push(fingerprint) }
  }

  Gaps { missing, last: theirs.last() else 0 }
}

// A longer base's sketch ends sooner, so two bases are compared only as far as both are known.
// Otherwise the length of their personal details would count for more than their layouts.
fn Gaps.excess_over(self, other: Gaps) -> Int {
  last = min(@last, other.last)
  @missing.partition_point(it => it <= last) - other.missing.partition_point(it => it <= last)
}
