// The companies that buy wafers.
import error
import json { Json }
import server/http { Created, Reply, Request, Response }
import server/verbs { Verbs }
import ../access { Manager, Technician }
import ../state { Customer, State, database }
import ../words { Name }
import ./paging { Page, PageQuery, page_of }

pub fn add_routes(edit router: http.Router<Text>) {
  router.write("POST /customers", create)
  router.read("GET /customers", list)
}

data NewCustomer is Json { name: Name }
data CustomerView is Json { id: Text, name: Text }

fn create(manager: Manager, request: Request, new: NewCustomer) -> Response {
  database.write(request, manager.caller, (state, tx) => {
    id = tx.new_id()
    state.customers.insert(id, Customer { name: new.name })
    Created(CustomerView { id, name: new.name }).respond()
  })
}

fn list(_: Technician, request: Request, query: PageQuery) -> Page<CustomerView> {
  database.read(request, state => {
    rows = state.customers.all()
    page_of(rows.page(query.from, query.limit, (id, row) => CustomerView { id, name: row.name }))
  })
}

// For an id in a request's body. An unknown one in its path gets 404.
pub fn check_customer(state: State, id: Str) {
  error.check(state.customers.has(id), "no such customer", code: "unknown_customer")
}
