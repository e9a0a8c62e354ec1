// The routes by which administrators see the families, and the space that they save.
import error
import json { Json }
import server/http { Request }
import server/verbs { Verbs }
import ./access { Admin }
import ./listing { Listing, Paging }
import ./state { Family, State, database }
import ./statements

pub fn add_routes(edit router: http.Router<Text>) {
  router.read("GET /savings", savings)
  router.read("GET /families", list)
  router.read("GET /families/:id", show)
}

data Savings is Json {
  families: Int,
  statements: Int,
  original_bytes: Int,
  stored_bytes: Int,
  saved_bytes: Int,
}

fn savings(_: Admin, request: Request) -> Savings {
  database.read(request, state => Savings {
    families: state.families.size(),
    statements: state.totals.statements,
    original_bytes: state.totals.original_bytes,
    stored_bytes: state.totals.stored_bytes,
    saved_bytes: state.totals.original_bytes - state.totals.stored_bytes,
  })
}

data FamilyView {
  id: Text,
  representative: Text?,
  statements: Int,
  original_bytes: Int,
  base_bytes: Int,
  stored_bytes: Int,
  saved_bytes: Int,
}

FamilyView is Json { writes_null = true }

fn view(state: State, id: Str, family: Family) -> FamilyView {
  FamilyView {
    id,
    representative: state.member_at(id, 0).map(((key, _)) => statements.path_of(key)),
    statements: family.members,
    original_bytes: family.original_bytes,
    base_bytes: family.base_size,
    stored_bytes: family.stored_bytes(),
    saved_bytes: family.original_bytes - family.stored_bytes(),
  }
}

fn list(_: Admin, request: Request, paging: Paging) -> Listing<FamilyView> {
  database.read(request, state => {
    rows = state.families.all()
    Listing.of(rows.page(paging.cursor, paging.limit, (id, family) => view(state, id, family)))
  })
}

fn show(_: Admin, request: Request, id: Str) -> FamilyView {
  database.read(request, state => view(state, id, error.found(state.families.get(id))))
}
