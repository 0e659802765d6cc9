// Setting wafers aside for a customer.
import error
import json { Json }
import server/http { Created, Reply, Request, Response }
import server/verbs { Verbs }
import ../access { Manager, Technician }
import ../drafting
import ../findings { Limits }
import ../lot { Lot, Stage, WaferNumbers, max_per_ingot }
import ../signature { Signature, sign }
import ../state { State, database }
import ../words { Name }
import ./customers { check_customer }
import ./ingots { check_ingot }
import ./paging { Page, PageQuery, page_of }
import ./room

pub fn add_routes(edit router: http.Router<Text>) {
  router.write("POST /lots", create)
  router.read("GET /lots", list)
  router.read("GET /lots/:id", show)
  router.read("GET /orders/:id/lots", list_for_order)
  router.write("POST /lots/:id/cancel", cancel)
}

data LotView is Json {
  id: Text,
  customer: Text,
  ingot: Text,
  reference: Text,
  wafers: WaferNumbers,
  limits: Limits,
  entered: Signature,
  stage: Stage,
  closed: Signature?,
  order: Text?,
  latest_revision: Int,
  draft: Text?,
}

fn view(state: State, id: Str, lot: Lot) -> LotView {
  claim state.is_reference_of(lot, result.reference)

  Lot { customer, ingot, first_reference: _, wafers, limits, entered, stage, closed, order } = lot
  reference = state.reference_of(lot)
  latest_revision = state.latest_revision(id)
  draft = state.drafts.read(id, waiting => copy waiting.id)
  LotView {
    id,
    customer,
    ingot,
    reference,
    wafers,
    limits,
    entered,
    stage,
    closed,
    order,
    latest_revision,
    draft,
  }
}

data NewLot is Json {
  customer: Text,
  ingot: Text,
  reference: Name,
  wafers: WaferNumbers,
  limits: Limits,
}

fn create(manager: Manager, request: Request, new: NewLot) -> Response {
  room.with_room_for_one(left => database.write(request, manager.caller, (state, tx) => {
    left.check_for_new_work()
    check_new_lot(state, new)
    NewLot { customer, ingot, reference, wafers, limits } = new
    lot = Lot {
      customer,
      ingot,
      first_reference: reference,
      wafers: wafers.sorted(),
      limits,
      entered: sign(tx),
    }

    id = drafting.add_lot(edit state, edit tx, lot, state.survey(ingot))
    Created(view(state, id, lot)).respond()
  }))
}

fn check_new_lot(state: State, new: NewLot) {
  claim if succeeds {
    every id: Text {
      if state.lots.row(id) is some(other)
          and other.stage is not :canceled
          and other.ingot == new.ingot {
        every number in new.wafers { not other.wafers.has(number) }
      }
    }
  }

  check_customer(state, new.customer)
  check_ingot(state, new.ingot)
  ingot = state.ingot(new.ingot)
  error.check(Set.of(new.wafers).size == new.wafers.size, "a wafer is listed twice")
  for number in new.wafers {
    if ingot.layout.find(:wafer, number) is none {
      fail error.bad_request("piece {number} isn't a wafer", code: "not_a_wafer")
    }

    if state.lots.count_by(it => it.wafer, (new.ingot, number)) > 0 {
      fail error.conflict("wafer {number} is in another lot", code: "wafer_taken")
    }
  }

  if state.lots.count_by(it => it.ingot, new.ingot) >= max_per_ingot {
    fail error.conflict("an ingot has at most {max_per_ingot} lots", code: "too_many_lots")
  }
}

fn list(_: Technician, request: Request, query: PageQuery) -> Page<LotView> {
  database.read(request, state => {
    page_of(state.lots.all().page(query.from, query.limit, (id, lot) => view(state, id, lot)))
  })
}

fn list_for_order(_: Technician, request: Request, id: Str, query: PageQuery) -> Page<LotView> {
  database.read(request, state => {
    if not state.orders.has(id) { fail error.not_found() }
    rows = state.lots.all_with_key(it => it.order, id)
    page_of(rows.page(query.from, query.limit, (lot_id, lot) => view(state, lot_id, lot)))
  })
}

fn show(_: Technician, request: Request, id: Str) -> LotView {
  database.read(request, state => view(state, id, error.found(state.lots.get(id))))
}

fn cancel(manager: Manager, request: Request, id: Str) -> Response {
  database.write(request, manager.caller, (state, tx) => {
    state.close_lot(id, :canceled, sign(tx))
    state.drafts.remove(id)
    http.empty(204)
  })
}
