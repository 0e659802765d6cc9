// Customers' orders.
import error
import json { Json }
import server/http { Created, Reply, Request, Response }
import server/verbs { Verbs }
import ../access { Manager, Technician }
import ../findings { Limits }
import ../order { LotSize, Order, Quantity, Stage }
import ../signature { Signature, sign }
import ../state { State, database }
import ../words { Name }
import ./customers { check_customer }
import ./paging { Page, PageQuery, page_of }
import ./room

pub fn add_routes(edit router: http.Router<Text>) {
  router.write("POST /orders", create)
  router.read("GET /orders", list)
  router.read("GET /orders/:id", show)
  router.write("POST /orders/:id/close", close)
}

data OrderView is Json {
  id: Text,
  customer: Text,
  reference: Text,
  limits: Limits,
  quantity: Int,
  lot_size: Int,
  entered: Signature,
  stage: Stage,
}

fn view(id: Str, order: Order) -> OrderView {
  Order { customer, reference, limits, quantity, lot_size, entered, stage } = order
  OrderView { id, customer, reference, limits, quantity, lot_size, entered, stage }
}

data NewOrder is Json {
  customer: Text,
  reference: Name,
  limits: Limits,
  quantity: Quantity,
  lot_size: LotSize = 25,
}

fn create(manager: Manager, request: Request, new: NewOrder) -> Response {
  left = room.measure()
  database.write(request, manager.caller, (state, tx) => {
    left.check_for_new_work()
    NewOrder { customer, reference, limits, quantity, lot_size } = new
    check_customer(state, customer)
    order = Order { customer, reference, limits, quantity, lot_size, entered: sign(tx) }
    id = tx.new_id()
    state.orders.insert(id, order)
    Created(view(id, order)).respond()
  })
}

fn list(_: Technician, request: Request, query: PageQuery) -> Page<OrderView> {
  database.read(request, state => {
    page_of(state.orders.all().page(query.from, query.limit, (id, row) => view(id, row)))
  })
}

fn show(_: Technician, request: Request, id: Str) -> OrderView {
  database.read(request, state => view(id, error.found(state.orders.get(id))))
}

fn close(manager: Manager, request: Request, id: Str) -> Response {
  database.write(request, manager.caller, (state, _) => {
    order = find_open(state, id)
    state.orders.put(id, Order { ..order, stage: :closed })
    http.empty(204)
  })
}

fn find_open(state: State, id: Str) -> Order {
  order = error.found(state.orders.get(id))
  if order.stage is :closed {
    fail error.conflict("the order is closed", code: "order_closed")
  }

  order
}
