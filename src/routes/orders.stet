// Customers' orders, and filling and correcting them.
import error
import format { Flat }
import json { Json }
import server/http { Created, Reply, Request, Response }
import server/verbs { Verbs }
import ../access { Manager, Technician }
import ../filling
import ../findings { Limit, Limits }
import ../order { LotSize, Order, Quantity, Stage }
import ../progress { Counts }
import ../signature { Signature, sign }
import ../state { State, database }
import ../words { Name }
import ./customers { check_customer }
import ./ingots { check_ingot }
import ./paging { Page, PageQuery, page_of }
import ./room

pub fn add_routes(edit router: http.Router<Text>) {
  router.write("POST /orders", create)
  router.read("GET /orders", list)
  router.read("GET /orders/:id", show)
  router.write("POST /orders/:id/correct", correct)
  router.write("POST /orders/:id/close", close)

  // A fill may judge every wafer of ten of the largest ingots, which mustn't fail on a slow
  // machine.
  router.with(http.Options { cpu: 20s }, group => group.write("POST /orders/:id/fill", fill))
}

data OrderView is Json {
  id: Text,
  customer: Text,
  reference: Text,
  limits: Limits,
  quantity: Int,
  lot_size: Int,
  entered: Signature,
  stage: Stage,
  counts: Flat<Counts>,
  blocked_lots: List<Text>,
}

fn view(state: State, id: Str, order: Order) -> OrderView {
  claim result.reference == order.reference

  Order { customer, reference, limits, quantity, lot_size, entered, stage } = order
  OrderView {
    id,
    customer,
    reference,
    limits,
    quantity,
    lot_size,
    entered,
    stage,
    counts: Flat(progress.counts(state, id)),
    blocked_lots: progress.blocked_lots(state, id),
  }
}

data NewOrder is Json {
  customer: Text,
  reference: Name,
  limits: Limits,
  quantity: Quantity,
  lot_size: LotSize = 25,
}

fn create(manager: Manager, request: Request, new: NewOrder) -> Response {
  room.with_room_for_one(left => database.write(request, manager.caller, (state, tx) => {
    left.check_for_new_work()
    NewOrder { customer, reference, limits, quantity, lot_size } = new
    check_customer(state, customer)
    order = Order { customer, reference, limits, quantity, lot_size, entered: sign(tx) }
    id = tx.new_id()
    state.orders.insert(id, order)
    Created(view(state, id, order)).respond()
  }))
}

fn list(_: Technician, request: Request, query: PageQuery) -> Page<OrderView> {
  database.read(request, state => {
    page_of(state.orders.all().page(query.from, query.limit, (id, row) => view(state, id, row)))
  })
}

fn show(_: Technician, request: Request, id: Str) -> OrderView {
  database.read(request, state => view(state, id, error.found(state.orders.get(id))))
}

type IngotIds = List<Text>
  where 1 <= it.size <= 10 and Set.of(it).size == it.size, "must be 1 to 10 different ids"

data Fill is Json { ingots: IngotIds, within: Limits? }
data Filled is Json { order: Flat<OrderView>, new_lots: List<Text> }

// A short request can store megabytes here, so each fill measures what the one before it left.
fn fill(manager: Manager, request: Request, id: Str, form: Fill) -> Response {
  room.with_steady_room(left => database.write(request, manager.caller, (state, tx) => {
    left.check_for_new_work()
    order = find_open(state, id)
    for ingot in form.ingots { check_ingot(state, ingot) }
    band: [Limit] = if form.within is some(limits) { limits } else { [] }
    new_lots = filling.fill(edit state, edit tx, id, form.ingots, band)
    http.json_of(200, Filled { order: Flat(view(state, id, order)), new_lots })
  }))
}

data Correction is Json { reference: Name }

fn correct(manager: Manager, request: Request, id: Str, form: Correction) -> Response {
  database.write(request, manager.caller, (state, _) => {
    correct_reference(edit state, id, form.reference)
    http.json_of(200, view(state, id, state.order(id)))
  })
}

fn correct_reference(edit state: State, id: Str, reference: Name) {
  claim if succeeds { state.orders.row(id)?.reference == reference }

  // No other order changes, and no lot, draft, recall or certificate, so no count does either.
  claim state.orders.differs_only_at((old state).orders, id)
  claim identical(state, State { ..old state, orders: state.orders })

  order = error.found(state.orders.get(id))
  state.orders.put(id, Order { ..order, reference })
}

fn close(manager: Manager, request: Request, id: Str) -> Response {
  database.write(request, manager.caller, (state, _) => {
    order = find_open(state, id)
    state.orders.put(id, Order { ..order, stage: :closed })
    http.empty(204)
  })
}

fn find_open(state: State, id: Str) -> Order {
  order = error.found(state.orders.get(id))
  if order.stage is :closed {
    fail error.conflict("the order is closed", code: "order_closed")
  }

  order
}
