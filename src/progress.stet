// How far along an order is. This is worked out from its lots and the recalls whenever it's asked
// for, so that there's no stored count to fall out of step with them.
import json { Json }
import ./findings { WaferFinding }
import ./lot { Stage }
import ./state { State }

pub data Counts is Json { shipped: Int, recalled: Int, reserved: Int, needed: Int, surplus: Int }

pub fn counts(state: State, id: Str) -> Counts {
  // The wafers that count as shipped or recalled are those that do or don't qualify now.
  spec lots = state.lots_for(id)
  claim if state.follows_readings() {
    result.shipped == lots.sum(lot => wafers(state, lot, :shipped).count(wafer => wafer.qualifies))
      and result.recalled
        == lots.sum(lot => wafers(state, lot, :shipped).count(wafer => not wafer.qualifies))
      and result.reserved == lots.sum(lot => wafers(state, lot, :open).size)
  }

  // An order is never both short and over, and while it's open every wafer is accounted for.
  claim min(result.needed, result.surplus) == 0
  claim state.orders.row(id) is some(order)
    and if order.stage is :open {
      result.shipped + result.reserved + result.needed == order.quantity + result.surplus
    } else {
      result.needed == 0
        and result.surplus == max(result.shipped + result.reserved - order.quantity, 0)
    }

  var shipped = 0, recalled = 0, reserved = 0
  for at, lot_id in state.lots_for(id) {
    invariant if state.follows_readings() {
      shipped == lots[..at].sum(lot => wafers(state, lot, :shipped).count(wafer => wafer.qualifies))
    }

    invariant if state.follows_readings() {
      recalled
        == lots[..at].sum(lot => wafers(state, lot, :shipped).count(wafer => not wafer.qualifies))
    }

    invariant if state.follows_readings() {
      reserved == lots[..at].sum(lot => wafers(state, lot, :open).size)
    }

    proof rows_give_sizes(state, lot_id)
    lot = state.lot(lot_id)
    match lot.stage {
      :open => reserved += lot.wafers.size
      :shipped => {
        failed = state.recalls.read(lot_id, recall => recall.wafers.size) else 0
        shipped += lot.wafers.size - failed
        recalled += failed
      }
      :canceled => {}
    }
  }

  order = state.order(id)
  shortfall = order.quantity - shipped - reserved
  needed = if order.stage is :open { max(shortfall, 0) } else { 0 }
  Counts { shipped, recalled, reserved, needed, surplus: max(-shortfall, 0) }
}

// The present findings on a lot's wafers, if it's at this stage.
spec fn wafers(state: State, lot: Str, stage: Stage) -> [WaferFinding] {
  found = state.newest_findings(lot) else return []
  if state.lots.row(lot)?.stage == stage { found.wafers } else { [] }
}

// The sizes of a lot and its recall say how many of its wafers qualify.
proof fn rows_give_sizes(state: State, id: Str) {
  spec failed = state.recalls.row(id)?.wafers.size else 0
  claim if state.is_up_to_date(id) and state.lots.row(id) is some(lot) {
    wafers(state, id, :open).size == (if lot.stage is :open { lot.wafers.size } else { 0 })
      and wafers(state, id, :shipped).count(wafer => not wafer.qualifies) == failed
      and wafers(state, id, :shipped).count(wafer => wafer.qualifies)
        == if lot.stage is :shipped { lot.wafers.size - failed } else { 0 }
  }
}

pub fn is_overshipped(state: State, id: Str) -> Bool {
  counts(state, id).shipped > state.order(id).quantity
}

// The order's open lots that hold a wafer that doesn't qualify.
pub fn blocked_lots(state: State, id: Str) -> List<Text> {
  claim if state.follows_readings() {
    result == state.lots_for(id)
      .filter(lot => any wafer in wafers(state, lot, :open) { not wafer.qualifies })
  }

  state.lots_for(id).filter(lot => state.lot(lot).stage is :open and not all_qualify(state, lot))
}

fn all_qualify(state: State, lot: Str) -> Bool {
  state.drafts.read(lot, draft => draft.findings.unqualified().is_empty())
    else state.is_fully_certified(lot)
}
