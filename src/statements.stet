// The routes for statements.
import codec
import error
import json { Json }
import sha256
import time { Date }
import server/http { Request, Response, SignedIn }
import server/verbs { Verbs }
import ./access { Admin, Uploader }
import ./archive
import ./bases
import ./contents
import ./deletion
import ./fingerprints
import ./if_match
import ./listing { Listing, Paging }
import ./protection
import ./queries
import ./retention
import ./state { FileSize, Key, Name, Original, State, database, max_statement_size }

pub fn add_routes(edit router: http.Router<Text>) {
  router.read("GET /customers/:customer/statements", list)
  router.write("DELETE /customers/:customer/statements/:date/:name", delete)

  // Rebuilding the worst file can take more than the usual 250 ms on a slow machine. A move does
  // that to check what it saves.
  router.with(http.Options { cpu: 2s }, group => {
    group.stream("GET /customers/:customer/statements/:date/:name", download)
    group.write("POST /customers/:customer/statements/:date/:name/move", move)
  })

  // The worst file takes nearly a second for each of three bases, in the change itself if its plan
  // has gone out of date.
  router.with(http.Options { max_body: max_statement_size, cpu: 5s }, group => {
    group.write("PUT /customers/:customer/statements/:date/:name", upload)
  })
}

pub fn path_of(key: Key) -> Text { "/customers/{key.0}/statements/{key.1}/{key.2}" }

// This says nothing of how a statement is stored, which would tell a customer about others' files.
data StatementView is Json {
  date: Date,
  name: Text,
  size: Int,
  sha256: Text,
  media_type: Text,
  uploaded_at: Moment,
}

fn view(key: Key, original: Original) -> StatementView {
  StatementView {
    date: key.1,
    name: key.2,
    size: original.size,
    sha256: codec.hex(original.sha256),
    media_type: original.media_type,
    uploaded_at: original.uploaded_at,
  }
}

type MediaType = Text where it.size <= 255

data UploadHeaders is http.Header { content_type: MediaType? }

// The body is saved as it is, so it has to be the file itself.
fn require_plain_file(request: Request) {
  if request.header("content-range") is not none {
    fail error.new(400, "Send the whole file, with no Content-Range.", code: "partial_upload")
  }

  coding = request.header("content-encoding") else "identity"
  if not coding.equals_no_case_ascii("identity") {
    fail error.new(415, "Send the file with no Content-Encoding.", code: "encoded_upload")
  }
}

// The path names the statement, so an upload is safe to repeat without an idempotency key.
fn upload(
  uploader: Uploader,
  request: Request,
  customer: Name,
  date: Date,
  name: Name,
  headers: UploadHeaders,
  body: http.Body,
) -> Response {
  claim before archive.plan(_, compared, _) { compared == body.bytes }
  claim before archive.add(_, _, added, _, saved, _) {
    added == (customer, date, name) and saved == body.bytes
  }

  queries.require_only(request, [])
  require_plain_file(request)
  key: Key = (customer, date, name)
  file = body.bytes
  size = FileSize.of(file.size) else panic("the route limits the body's size")
  (hash, sketch) = request.compute(() => (sha256.sha256(file), fingerprints.of(file)))
  media_type = headers.content_type else "application/octet-stream"

  // Compare the file with bases before the change, since other writers wait for that.
  plan = database.read(request, state => archive.plan(state, file, sketch))
  database.write(request, uploader.caller, (state, tx) => {
    if state.statements.get(key) is some(stored) {
      if stored.original.sha256 != hash {
        fail error.conflict("A different statement has that date and name.", code: "exists")
      }

      return http.json_of(200, view(key, stored.original))
    }

    original = Original {
      size,
      sha256: hash,
      media_type,
      uploaded_at: tx.now,
      earlier_purges: state.purges.size(),
    }

    archive.add(edit state, edit tx, key, original, file, plan)
    http.json_of(201, view(key, original))
  })
}

data DateRange is http.Query { from: Date?, through: Date? }

fn list(
  caller: SignedIn<Text>,
  request: Request,
  customer: Name,
  dates: DateRange,
  paging: Paging,
) -> Listing<StatementView> {
  claim if succeeds {
    caller.id == "customer:{customer}" or caller.role == access.admin_role
  }

  claim before page_of(_, listed, _, _) { listed == customer }

  access.require_owner_or_admin(caller, customer)
  database.read(request, state => page_of(state, customer, dates, paging))
}

fn page_of(
  state: State,
  customer: Str,
  dates: DateRange,
  paging: Paging,
) -> Listing<StatementView> {
  // Whatever the cursor and the dates are, each item is one of this customer's.
  claim every item in result.items {
    any key: Key {
      key.0 == customer
        and state.statements.row(key) is some(row)
        and item == view(key, row.original)
    }
  }

  var rows = state.statements.all().under(customer)
  if dates.from is some(first) { rows = rows.from((customer, first)) }
  if dates.through is some(last) { rows = rows.through((customer, last)) }
  Listing.of(rows.page(paging.cursor, paging.limit, (key, row) => view(key, row.original)))
}

fn download(
  caller: SignedIn<Text>,
  edit out: http.Stream,
  request: Request,
  customer: Name,
  date: Date,
  name: Name,
) {
  claim if succeeds { caller.id == "customer:{customer}" }
  claim before archive.read_range(_, source, _, _, _) { caller.id == "customer:{source.0}" }
  claim before fetch(_, _, fetched) {
    fetched == (customer, date, name) and caller.id == "customer:{customer}"
  }

  access.require_owner(caller, customer)

  // One read sees one version of the store, so nothing can move the statement meanwhile.
  key: Key = (customer, date, name)
  Fetched { original, wanted, content } =
    database.read(request, state => fetch(state, request, key))

  version = version_of(original)
  if wanted is :not_modified { return out.send(wanted.empty_response(version)) }

  head = http.user_file_download(original.media_type, name, [])
    .header("etag", version.etag())
    .header("accept-ranges", "bytes")

  out.send_with(head, body => {
    if wanted is :partial(from, upto) {
      body.set_range(from, upto, original.size)
    } else {
      body.set_length(original.size)
    }

    body.add(content)
  })
}

// All that a download learns from the store.
pub data Fetched { original: Original, wanted: http.ConditionalResult, content: List<u8> }

pub fn fetch(state: State, request: Request, key: Key) -> Fetched {
  claim every file: List<u8> {
    if succeeds and contents.holds(state, key, file) {
      match result.wanted {
        :full => result.content == file
        :partial(from, upto) => upto <= file.size and result.content == file[from..upto]
        else => result.content.is_empty()
      }
    }
  }

  claim bases.read.calls.size <= 1

  statement = error.found(state.statements.get(key))
  wanted = request.check_preconditions(version_of(statement.original))
  content = match wanted {
    :full => archive.read(state, key, statement)
    :partial(from, upto) => archive.read_range(state, key, statement, from, upto)
    :not_modified => List<u8>()
    :precondition_failed => fail error.new(412, code: "precondition_failed")
    :unsatisfiable => fail http.range_error(statement.original.size)
  }

  Fetched { original: statement.original, wanted, content }
}

fn version_of(original: Original) -> http.Version {
  http.Version { tag: codec.hex(original.sha256), size: original.size }
}

// A Bool would also take `1` or `on`.
pub data DeletionOptions is http.Query { correction: Text = "" }

fn delete(
  admin: Admin,
  request: Request,
  customer: Name,
  date: Date,
  name: Name,
  options: DeletionOptions,
) -> Response {
  claim before deletion.delete(_, _, deleted, _) { deleted == (customer, date, name) }

  // A deletion that names one version of a statement never removes another.
  claim before deletion.delete(_, _, _, stored) {
    if request.header_bytes(http.HeaderToRead.of("if-match")) is some(sent) {
      sent == "*" or sent.contains(version_of(stored.original).etag())
    }
  }

  // A retained statement goes only as a correction that names its ETag.
  claim before deletion.delete(state, tx, _, stored) {
    if protection.is_retained(state.retention, date, tx.now) {
      options.correction == "true"
        and request.header_bytes(http.HeaderToRead.of("if-match")) is some(sent)
        and sent.contains(version_of(stored.original).etag())
    }
  }

  queries.require_only(request, ["correction"])
  condition = request.header_bytes("if-match")
  database.write(request, admin, (state, tx) => {
    if not access.may_delete(tx) { panic("only administrators reach this route") }
    key: Key = (customer, date, name)
    statement = error.found(state.statements.get(key))
    etag = version_of(statement.original).etag()
    if condition is some(header) and not if_match.accepts(header, etag) {
      fail error.new(412, code: "precondition_failed")
    }

    if state.is_held(key) {
      fail error.conflict("The statement is under a hold.", code: "held")
    }

    is_correction = options.correction == "true" and condition is some(header) and header != "*"
    if retention.standing(state.retention, date, tx.now) is :retained and not is_correction {
      fail error.conflict("The statement's retention period hasn't ended.", code: "retained")
    }

    deletion.delete(edit state, edit tx, key, statement)
    line = deleted_line(key, statement.original, admin.id)
    tx.log_after_commit(if is_correction { "{line} as a correction" } else { line })
    http.empty(204)
  })
}

// The server's own line shortens long names, and is also written for a repeat that does nothing.
pub fn deleted_line(key: Key, original: Original, caller: Str) -> LogLine {
  "deleted {path_of(key)} etag {codec.hex(original.sha256)} caller {caller}"
}

// No request's path can have a part that's `.` or `..`, so a statement there would be out of reach.
type PathPart = Name where it != "." and it != "..", "can't be `.` or `..`"

data NewPath is Json { customer: PathPart?, date: Date?, name: PathPart? }

fn move(
  admin: Admin,
  request: Request,
  customer: Name,
  date: Date,
  name: Name,
  new: NewPath,
) -> Response {
  claim before archive.refile(_, source, target, _) {
    source == (customer, date, name)
      and target == (new.customer else customer, new.date else date, new.name else name)
  }

  // A move is a correction, so it names its statement's ETag.
  claim before archive.refile(_, _, _, stored) {
    request.header_bytes(http.HeaderToRead.of("if-match")) is some(sent)
      and sent.contains(version_of(stored.original).etag())
  }

  queries.require_only(request, [])
  from: Key = (customer, date, name)
  to: Key = (new.customer else customer, new.date else date, new.name else name)
  if to == from {
    fail error.bad_request("The new path is the same as the old.")
  }

  condition = request.header_bytes("if-match")
  database.write(request, admin, (state, tx) => {
    if not access.may_delete(tx) { panic("only administrators reach this route") }
    statement = error.found(state.statements.get(from))
    etag = version_of(statement.original).etag()
    is_named = condition is some(header) and header != "*" and if_match.accepts(header, etag)
    if not is_named { fail error.new(412, code: "precondition_failed") }

    if state.statements.has(to) {
      fail error.conflict("The new path has a statement.", code: "exists")
    }

    if not state.keeps_holds(from, to) {
      fail error.conflict("That would take the statement out from under a hold.", code: "held")
    }

    moved = archive.refile(edit state, from, to, statement)
    hash = codec.hex(moved.original.sha256)
    tx.log_after_commit("moved {path_of(from)} to {path_of(to)} etag {hash} caller {admin.id}")
    http.json_of(200, view(to, moved.original))
  })
}
