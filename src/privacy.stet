// Proves that a download says nothing about any other statement. Nothing calls this.
import error
import server/http { Request }
import ./contents
import ./state { Key, State }
import ./statements { Fetched }

type Outcome = fetched(Fetched) | refused(error.Error)

fn outcome(state: State, request: Request, key: Key) -> Outcome {
  :fetched(statements.fetch(state, request, key) catch refusal { return :refused(refusal) })
}

// Two archives that have the same upload under a key, or nothing there, give the same answer or the
// same refusal. Everything else in them may differ, including how that file is stored.
pub fn download_depends_on_one_upload(
  one: State,
  other: State,
  request: Request,
  key: Key,
  file: List<u8>,
) -> ProofOnly<Bool> fails nothing {
  claim result

  (first, second) = (outcome(one, request, key), outcome(other, request, key))
  spec original = one.statements.row(key)?.original
  spec have_same_upload = other.statements.row(key)?.original == original
    and (original is none or (contents.holds(one, key, file) and contents.holds(other, key, file)))

  proof_only(if have_same_upload { identical(first, second) })
}
