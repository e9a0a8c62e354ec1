// The routes for statements.
import codec
import error
import json { Json }
import sha256
import time { Date }
import server/http { Request, Response, SignedIn }
import server/verbs { Verbs }
import ./access { Uploader }
import ./archive
import ./state { FileSize, Key, Name, Original, database, max_statement_size }

pub fn add_routes(edit router: http.Router<Text>) {
  router.read("GET /customers/:customer/statements/:date/:name", download)
  router.with(http.Options { max_body: max_statement_size }, group => {
    group.write("PUT /customers/:customer/statements/:date/:name", upload)
  })
}

// This says nothing of how a statement is stored, which would tell a customer about others' files.
data StatementView is Json {
  date: Date,
  name: Text,
  size: Int,
  sha256: Text,
  media_type: Text,
  uploaded_at: Moment,
}

fn view(key: Key, original: Original) -> StatementView {
  StatementView {
    date: key.1,
    name: key.2,
    size: original.size,
    sha256: codec.hex(original.sha256),
    media_type: original.media_type,
    uploaded_at: original.uploaded_at,
  }
}

type MediaType = Text where it.size <= 255
data UploadHeaders is http.Header { content_type: MediaType? }

// The path names the statement, so an upload is safe to repeat without an idempotency key.
fn upload(
  uploader: Uploader,
  request: Request,
  customer: Name,
  date: Date,
  name: Name,
  headers: UploadHeaders,
  body: http.Body,
) -> Response {
  key: Key = (customer, date, name)
  file = body.bytes
  size = FileSize.of(file.size) else panic("the route limits the body's size")
  hash = request.compute(() => sha256.sha256(file))
  media_type = headers.content_type else "application/octet-stream"

  database.write(request, uploader.caller, (state, tx) => {
    if state.statements.get(key) is some(stored) {
      if stored.original.sha256 != hash {
        fail error.conflict("A different statement has that date and name.", code: "exists")
      }

      return http.json_of(200, view(key, stored.original))
    }

    original = Original { size, sha256: hash, media_type, uploaded_at: tx.now }
    archive.add(edit state, edit tx, key, original, file)
    http.json_of(201, view(key, original))
  })
}

fn download(
  caller: SignedIn<Text>,
  request: Request,
  customer: Name,
  date: Date,
  name: Name,
) -> Response {
  access.require_owner(caller, customer)
  (media_type, file) = database.read(request, state => {
    statement = error.found(state.statements.get((customer, date, name)))
    (statement.original.media_type, archive.read(state, statement))
  })

  http.user_file_download(media_type, name, file)
}
