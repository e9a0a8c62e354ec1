// Reviews families for drift as they grow, and saves what's found as proposals.
import tasks
import server/jobs
import server/saved_state { Tx }
import server/store
import ./drift { Finding }
import ./state { Proposal, State, Statement, database }

// Each job holds a family's id, which is also its owner.
data Reviews {}
Reviews is jobs.Queue { name = "reviews" }

// Returns whether that took a new job.
pub fn request(edit tx: Tx, family: Str) -> ignorable Bool {
  // One job may be running, on the family as it was before this change. A second will see it.
  if Reviews {}.count_for(tx, family) >= 2 { return false }
  Reviews {}.add(edit tx, family, family)
  true
}

// Returns whether a family is reviewed once this many statements have joined it.
pub fn is_due(joined: Int) -> Bool { joined is 8 | 16 | 32 | 64 | 128 or joined % 256 == 0 }

pub fn run() {
  // A review holds its sample in memory, and takes seconds if the statements are very large.
  options = jobs.Options {
    max_concurrent: 1,
    try_timeout: 5m,
    limits: tasks.Limits { cpu: :total(1m) },
  }

  Reviews {}.run(database, :one_peer, review, save, options)
}

fn review(job: jobs.Job<Text>) -> Finding? {
  store.read_state(database.state(), state => drift.find_better_base(state, job.value))
}

// A family has one open proposal, which later reviews bring up to date or withdraw, until it's
// accepted.
pub fn save(edit state: State, edit tx: Tx, family: Text, finding: Finding?) {
  // A review never cancels or alters a proposal that has been accepted or has ended.
  claim every id: Text {
    if (old state).proposals.row(id) is some(was) and was.status is not :proposed {
      state.proposals.row(id) == was
    }
  }

  Finding { position, estimated_saving } = finding else {
    (id, stale) = state.waiting_proposal(family) else return
    return state.proposals.put(id, Proposal { ..stale, status: :canceled })
  }

  // Statements may have been deleted or moved since the review read them.
  if not state.is_open(family) { return }
  if state.member_at(family, position) is none {
    request(edit tx, family)
    return
  }

  proposal = Proposal { family, position, estimated_saving, proposed_at: tx.now }
  match state.open_proposal(family) {
    none => state.proposals.insert(tx.new_id(), proposal)
    some((id, earlier)) => if earlier.status is :proposed { state.proposals.put(id, proposal) }
  }
}

// Cancels the proposals that depended on a statement that has been deleted, and asks for a new
// estimate of any that may have counted it. That adds one job at most. Returns whether it did.
pub fn forget(edit state: State, edit tx: Tx, deleted: Statement) -> Bool {
  if deleted.form is :base {
    // A family that has lost its base has nothing left to review.
    if state.open_proposal(deleted.family) is some((id, proposal)) {
      cancel(edit state, id, proposal)
    }

    (id, proposal) = state.open_proposal_into(deleted.family) else return false
    cancel(edit state, id, proposal)
    return request(edit tx, proposal.family)
  }

  if state.open_proposal(deleted.family) is some((id, proposal))
      and deleted.position == proposal.position {
    cancel(edit state, id, proposal)
    return request(edit tx, deleted.family)
  }

  // A review that's under way may be about to make a proposal.
  may_be_stale = state.waiting_proposal(deleted.family) is not none
    or Reviews {}.count_for(tx, deleted.family) > 0

  may_be_stale and request(edit tx, deleted.family)
}

fn cancel(edit state: State, id: Str, proposal: Proposal) {
  state.proposals.put(id, Proposal { ..proposal, status: :canceled })
}
