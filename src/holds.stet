// The routes by which administrators place legal holds, release them and list them.
import error
import json { Json }
import time { Date }
import server/http { Request, Response }
import server/verbs { Verbs }
import ./access { Admin }
import ./listing { Listing, Paging }
import ./queries
import ./state { Hold, Name, database }

pub fn add_routes(edit router: http.Router<Text>) {
  router.read("GET /holds", list)
  router.write("PUT /customers/:customer/holds/:name", place)
  router.write("DELETE /customers/:customer/holds/:name", release)
}

data HoldView { customer: Text, name: Text, from: Date?, through: Date? }
HoldView is Json { writes_null = true }

fn view(key: (Text, Text), hold: Hold) -> HoldView {
  HoldView { customer: key.0, name: key.1, from: hold.from, through: hold.through }
}

fn describe(key: (Text, Text), hold: Hold) -> LogLine {
  path = "/customers/{key.0}/holds/{key.1}"
  from = hold.from.map(date => "{date}") else "any"
  through = hold.through.map(date => "{date}") else "any"
  "hold {path} from {from} through {through}"
}

fn list(_: Admin, request: Request, paging: Paging) -> Listing<HoldView> {
  database.read(request, state => {
    Listing.of(state.holds.all().page(paging.cursor, paging.limit, (key, hold) => view(key, hold)))
  })
}

data NewHold is Json { from: Date?, through: Date? }

fn place(admin: Admin, request: Request, customer: Name, name: Name, dates: NewHold) -> Response {
  queries.require_only(request, [])
  if dates.from is some(first) and dates.through is some(last) and last < first {
    fail error.bad_request("`from` is after `through`.")
  }

  key: (Text, Text) = (customer, name)
  hold = Hold { from: dates.from, through: dates.through }
  database.write(request, admin, (state, tx) => {
    if state.holds.get(key) is some(placed) {
      if placed != hold {
        fail error.conflict("That hold has other dates.", code: "exists")
      }

      return http.json_of(200, view(key, hold))
    }

    state.holds.insert(key, hold)
    tx.log_after_commit("placed {describe(key, hold)} caller {admin.id}")
    http.json_of(201, view(key, hold))
  })
}

fn release(admin: Admin, request: Request, customer: Name, name: Name) -> Response {
  queries.require_only(request, [])
  key: (Text, Text) = (customer, name)
  database.write(request, admin, (state, tx) => {
    hold = error.found(state.holds.get(key))
    state.holds.remove(key)
    tx.log_after_commit("released {describe(key, hold)} caller {admin.id}")
    http.empty(204)
  })
}
