// Shipping lots, and finding the shipped wafers that no longer qualify.
import error
import json { Json }
import server/http { Request, Response }
import server/verbs { Verbs }
import ../access { Manager, Technician }
import ../findings { WaferFinding }
import ../lot { Lot }
import ../progress
import ../signature { Signature, sign }
import ../state { Recall, State, database }
import ./paging { Page, PageQuery, page_of }
import ./room
import ./unsaved

pub fn add_routes(edit router: http.Router<Text>) {
  router.write("POST /lots/:id/ship", ship)
  router.read("GET /recalls", list_recalls)
}

fn ship(manager: Manager, request: Request, id: Str) -> Response {
  // This comes before the shipment's turn, since those withdrawals can't be saved during it.
  unsaved.wait_until_all_are_tracked()

  room.with_steady_room(left => {
    // This comes after the wait for that turn, so that it has any withdrawal that came meanwhile.
    withdrawals = unsaved.snapshot()

    database.write(request, manager.caller, (state, tx) => {
      lot = mark_shipped(edit state, id, sign(tx))

      // These two come last, so that a lot that couldn't ship anyway is told why. Each stops a lot
      // whose certificate may be current only because a withdrawal couldn't be saved.
      left.check_for_new_work()
      withdrawals.check_for_shipping(state, lot.ingot)
      http.empty(204)
    })
  })
}

// The lot is closed first, so that its order's counts include it. A refusal undoes that.
fn mark_shipped(edit state: State, id: Str, signed: Signature) -> Lot {
  state.close_lot(id, :shipped, signed)
  if not state.is_fully_certified(id) {
    fail error.conflict(
      "a lot ships only with a current certificate on which every wafer qualifies",
      code: "not_certified",
    )
  }

  lot = state.lot(id)
  if lot.order is some(order) and progress.is_overshipped(state, order) {
    fail error.conflict("that would ship more wafers than were ordered", code: "over_quantity")
  }

  lot
}

data RecallView is Json {
  lot: Text,
  customer: Text,
  ingot: Text,
  reference: Text,
  is_amendment_released: Bool,
  wafers: List<WaferFinding>,
}

fn view(state: State, id: Str, recall: Recall) -> RecallView {
  claim state.lots.row(id) is some(row) and state.is_reference_of(row, result.reference)

  lot = state.lot(id)
  RecallView {
    lot: id,
    customer: lot.customer,
    ingot: lot.ingot,
    reference: state.reference_of(lot),
    is_amendment_released: not state.drafts.has(id),
    wafers: recall.wafers,
  }
}

fn list_recalls(_: Technician, request: Request, query: PageQuery) -> Page<RecallView> {
  database.read(request, state => {
    page_of(state.recalls.all().page(query.from, query.limit, (id, row) => view(state, id, row)))
  })
}
