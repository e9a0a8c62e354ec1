// The routes by which administrators order purges, and follow them.
import error
import json { Json }
import time { Date }
import server/http { Request, Response }
import server/verbs { Verbs }
import ./access { Admin }
import ./listing { Listing, Paging }
import ./purging
import ./queries
import ./state { Purge, PurgeStatus, database }

pub fn add_routes(edit router: http.Router<Text>) {
  router.read("GET /purges", list)
  router.read("GET /purges/:id", show)
  router.write("POST /purges", order)
  router.write("POST /purges/:id/cancel", cancel)
}

data PurgeView is Json {
  id: Text,
  through: Date,
  dry_run: Bool,
  ordered_by: Text,
  status: PurgeStatus,
  deleted: Int,
  spared: Int,
}

fn view(id: Str, purge: Purge) -> PurgeView {
  PurgeView {
    id,
    through: purge.order.through,
    dry_run: purge.order.dry_run,
    ordered_by: access.admin_name(purge.order.ordered_by),
    status: purge.status,
    deleted: purge.deleted,
    spared: purge.spared,
  }
}

// Lists the newest first.
fn list(_: Admin, request: Request, paging: Paging) -> Listing<PurgeView> {
  database.read(request, state => {
    rows = state.purges.all().reversed()
    Listing.of(rows.page(paging.cursor, paging.limit, (id, purge) => view(id, purge)))
  })
}

fn show(_: Admin, request: Request, id: Str) -> PurgeView {
  database.read(request, state => view(id, error.found(state.purges.get(id))))
}

data NewPurge is Json { through: Date, dry_run: Bool = false }

fn order(admin: Admin, request: Request, new: NewPurge) -> Response {
  queries.require_only(request, [])
  database.write(request, admin, (state, tx) => {
    (id, purge) = purging.begin(edit state, edit tx, new.through, new.dry_run)
    http.json_of(202, view(id, purge))
  })
}

fn cancel(admin: Admin, request: Request, id: Str) -> Response {
  queries.require_only(request, [])
  database.write(request, admin, (state, _) => {
    var purge = error.found(state.purges.get(id))
    if purge.status is :done {
      fail error.conflict("The purge is done.", code: "wrong_status")
    }

    if purge.status is :running {
      purge.status = :canceled
      state.purges.put(id, purge)
    }

    http.json_of(200, view(id, purge))
  })
}
