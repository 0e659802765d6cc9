// Shipping lots, and finding the shipped wafers that no longer qualify.
import error
import json { Json }
import server/http { Request, Response }
import server/verbs { Verbs }
import ../access { Manager, Technician }
import ../findings { WaferFinding }
import ../progress
import ../signature { sign }
import ../state { Recall, State, database }
import ./paging { Page, PageQuery, page_of }
import ./room
import ./unsaved

pub fn add_routes(edit router: http.Router<Text>) {
  router.write("POST /lots/:id/ship", ship)
  router.read("GET /recalls", list_recalls)
}

fn ship(manager: Manager, request: Request, id: Str) -> Response {
  unsaved.wait_until_all_are_tracked()
  room.with_steady_room(left => {
    withdrawals = unsaved.snapshot()
    database.write(request, manager.caller, (state, tx) => {
      state.close_lot(id, :shipped, sign(tx))
      if not state.is_fully_certified(id) {
        fail error.conflict(
          "a lot ships only with a current certificate on which every wafer qualifies",
          code: "not_certified",
        )
      }

      lot = state.lot(id)
      if lot.order is some(order) and progress.is_overshipped(state, order) {
        fail error.conflict("that would ship more wafers than were ordered", code: "over_quantity")
      }

      // Without room, a certificate may be current only because a withdrawal was refused.
      left.check_for_new_work()
      withdrawals.check_for_shipping(state, lot.ingot)
      http.empty(204)
    })
  })
}

data RecallView is Json {
  lot: Text,
  customer: Text,
  ingot: Text,
  reference: Text,
  is_amendment_released: Bool,
  wafers: List<WaferFinding>,
}

fn view(state: State, id: Str, recall: Recall) -> RecallView {
  claim state.lots.row(id) is some(row) and state.is_reference_of(row, result.reference)

  lot = state.lot(id)
  RecallView {
    lot: id,
    customer: lot.customer,
    ingot: lot.ingot,
    reference: state.reference_of(lot),
    is_amendment_released: not state.drafts.has(id),
    wafers: recall.wafers,
  }
}

fn list_recalls(_: Technician, request: Request, query: PageQuery) -> Page<RecallView> {
  database.read(request, state => {
    page_of(state.recalls.all().page(query.from, query.limit, (id, row) => view(state, id, row)))
  })
}
