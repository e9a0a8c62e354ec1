// Who is calling, and what they may do.
import error
import settings
import server/auth
import server/config
import server/http
import server/saved_state { Tx }
import server/store
import server/verbs
import ./state { database }

pub const customer_role = 0
pub const mailer_role = 1
pub const admin_role = 2

pub type Admin = http.Staff<Text>
pub type Uploader = verbs.HasRole<Text, mailer_role>

pub type StaffTokens { admins: config.Tokens, mailers: config.Tokens }

pub fn StaffTokens.from_settings() -> StaffTokens {
  admins = config.tokens_from_env("ADMIN_TOKENS")
  mailers = config.tokens_from_env("MAILER_TOKENS")
  if mailers.overlaps(admins) {
    fail settings.invalid("MAILER_TOKENS", "it shares a token with ADMIN_TOKENS")
  }

  StaffTokens { admins, mailers }
}

// Each kind of caller has its own prefix, so that a customer can't share an id with staff.
pub fn sign_in(request: http.SignInRequest, staff: StaffTokens) -> auth.SignIn<Text> {
  if auth.verify_token(request.bearer(), staff.admins) is some(admin) {
    return auth.by_proof_lookup(admin, found => :found("admin:{found.id}", admin_role))
  }

  if auth.verify_token(request.bearer(), staff.mailers) is some(mailer) {
    return auth.by_proof_lookup(mailer, found => :found("mailer:{found.id}", mailer_role))
  }

  // allow(refused): customers only read.
  auth.by_hash(request.bearer(), hash => {
    holder = store.read_state(database.state(), state => state.keys.find(it => it.hash, hash))
    (customer, _) = holder else return :unknown
    :found("customer:{customer}", customer_role)
  })
}

// Returns the name that an administrator has in ADMIN_TOKENS.
pub fn admin_name(id: Str) -> Str { id.trim_prefix("admin:") }

// Background work has no role, so it removes only what an administrator's purge covers.
pub fn may_delete(tx: Tx) -> Bool { tx.role == admin_role }

// Only the customer may download a statement. Anyone else gets 404, as if it didn't exist.
pub fn require_owner(caller: http.SignedIn<Text>, customer: Str) {
  claim succeeds == (caller.id == "customer:{customer}")

  if caller.id != "customer:{customer}" { fail error.not_found() }
}

// Administrators may list a customer's statements too.
pub fn require_owner_or_admin(caller: http.SignedIn<Text>, customer: Str) {
  claim succeeds == (caller.id == "customer:{customer}" or caller.role == admin_role)

  if caller.role != admin_role { require_owner(caller, customer) }
}
