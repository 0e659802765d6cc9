// How far along an order is. This is worked out from its lots and the recalls whenever it's asked
// for, so that there's no stored count to fall out of step with them.
import json { Json }
import ./state { State }

pub data Counts is Json { shipped: Int, recalled: Int, reserved: Int, needed: Int, surplus: Int }

pub fn counts(state: State, id: Str) -> Counts {
  var shipped = 0, recalled = 0, reserved = 0
  for lot_id in state.lots_for(id) {
    lot = state.lot(lot_id)
    match lot.stage {
      :open => reserved += lot.wafers.size
      :shipped => {
        failed = state.recalls.read(lot_id, recall => recall.wafers.size) else 0
        shipped += lot.wafers.size - failed
        recalled += failed
      }
      :canceled => {}
    }
  }

  order = state.order(id)
  shortfall = order.quantity - shipped - reserved
  needed = if order.stage is :open { max(shortfall, 0) } else { 0 }
  Counts { shipped, recalled, reserved, needed, surplus: max(-shortfall, 0) }
}

pub fn is_overshipped(state: State, id: Str) -> Bool {
  counts(state, id).shipped > state.order(id).quantity
}

// The order's open lots that hold a wafer that doesn't qualify.
pub fn blocked_lots(state: State, id: Str) -> List<Text> {
  state.lots_for(id).filter(lot => state.lot(lot).stage is :open and not all_qualify(state, lot))
}

fn all_qualify(state: State, lot: Str) -> Bool {
  state.drafts.read(lot, draft => draft.findings.unqualified().is_empty())
    else state.is_fully_certified(lot)
}
