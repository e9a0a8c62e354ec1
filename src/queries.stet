// The server library skips a query's unknown parameters. On a write, one may be a condition that
// the caller is counting on, such as `dry_run`.
import error
import url
import server/http { Request }

// Whether each parameter of the request's query has one of these names.
pub spec fn has_only(request: Request, names: [Str]) -> Bool {
  every parameter in parameters(request) { names.has(parameter.name) }
}

// Every write begins with this, and names the parameters that it takes.
pub fn require_only(request: Request, names: [Str]) {
  claim succeeds == has_only(request, names)

  for parameter in parameters(request) {
    if not names.has(parameter.name) {
      fail error.bad_request("The query has a parameter that this route doesn't take.")
    }
  }
}

// Some clients put a semicolon between two parameters.
fn parameters(request: Request) -> List<url.Param> {
  url.parse_query((request.target().cut('?').1 else "").replace(";", "&"))
}
