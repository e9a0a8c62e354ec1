// The routes by which administrators give customers their keys.
import server/auth
import server/http { Request, Response }
import server/verbs { Verbs }
import ./access { Admin }
import ./queries
import ./state { CustomerKey, Name, database }

pub fn add_routes(edit router: http.Router<Text>) {
  router.write("POST /customers/:customer/key", issue)
  router.write("DELETE /customers/:customer/key", revoke)
}

// A customer has one key, so this ends their earlier one.
fn issue(admin: Admin, request: Request, customer: Name) -> Response {
  queries.require_only(request, [])
  token = auth.new_token()
  database.write(request, admin, (state, _) => {
    state.keys.put(customer, CustomerKey { hash: token.hash })
    http.json(201, `{}`).with_token("key", token)
  })
}

fn revoke(admin: Admin, request: Request, customer: Name) -> Response {
  queries.require_only(request, [])
  database.write(request, admin, (state, _) => {
    state.keys.remove(customer)
    http.empty(204)
  })
}
