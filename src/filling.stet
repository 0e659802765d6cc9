// Makes the lots that an order still needs.
import server/saved_state { Tx }
import ./drafting
import ./findings { Limit }
import ./layout { PieceNumber }
import ./lot { Lot, max_per_ingot }
import ./order { Order }
import ./picking { pick }
import ./progress
import ./signature { sign }
import ./state { State }

// Takes wafers from each ingot in turn. They have to be within the guard band, which may be empty,
// as well as the order's limits. Returns the ids of the new lots.
pub fn fill(edit state: State, edit tx: Tx, id: Str, ingots: [Text], band: [Limit]) -> List<Text> {
  claim if (old state).sells_each_wafer_once() { state.sells_each_wafer_once() }

  var made = List<Text>()
  for ingot in ingots {
    needed = progress.counts(state, id).needed
    if needed == 0 { break }
    made.append(fill_from(edit state, edit tx, id, ingot, band, needed))
  }

  made
}

fn fill_from(
  edit state: State,
  edit tx: Tx,
  id: Str,
  ingot: Str,
  band: [Limit],
  needed: Size,
) -> List<Text> {
  claim if (old state).sells_each_wafer_once() { state.sells_each_wafer_once() }

  // It takes only wafers that are within the order's limits and the guard band.
  claim every number: PieceNumber {
    if is_taken(old state, state, ingot, number) { suits(old state, id, ingot, band, number) }
  }

  // It takes no more than are needed, and leaves such a wafer free only if it had all that it could
  // take before it got there.
  spec live_lots = (old state).lots.count_by(it => it.ingot, ingot)
  spec capacity = (max_per_ingot - live_lots) * (old state).order(id).lot_size
  claim wafers_added(old state, state) <= needed
  claim every number: PieceNumber {
    if suits(old state, id, ingot, band, number) and not state.is_in_live_lot(ingot, number) {
      wafers_added(old state, state) >= min(needed, capacity) and every other: PieceNumber {
        if is_taken(old state, state, ingot, other) { other < number }
      }
    }
  }

  spare_lots = max_per_ingot - state.lots.count_by(it => it.ingot, ingot)
  if spare_lots <= 0 { return [] }

  Order { customer, reference, limits, lot_size, .. } = state.order(id)
  survey = state.survey(ingot)
  picks = pick(survey, limits + band, state.sold_wafers(ingot), min(needed, spare_lots * lot_size))
  var made = List<Text>(), done = 0
  while done < picks.size {
    invariant 0 <= done <= picks.size
    invariant wafers_added(old state, state) == done
    invariant every number: PieceNumber {
      state.is_in_live_lot(ingot, number)
        == ((old state).is_in_live_lot(ingot, number) or picks[..done].has(number))
    }

    wafers = picks[done..].first_items(lot_size)
    done += wafers.size
    lot = Lot {
      customer,
      ingot,
      first_reference: reference,
      wafers,
      limits: copy limits,
      entered: sign(tx),
      order: id,
    }

    made.push(drafting.add_lot(edit state, edit tx, lot, survey))
  }

  made
}

spec fn is_taken(before: State, after: State, ingot: Str, number: Int) -> Bool {
  after.is_in_live_lot(ingot, number) and not before.is_in_live_lot(ingot, number)
}

spec fn suits(state: State, id: Str, ingot: Str, band: [Limit], number: Int) -> Bool {
  survey = state.survey(ingot)
  state.orders.row(id) is some(order)
    and survey.is_within(number, order.limits)
    and survey.is_within(number, band)
}

spec fn wafers_added(before: State, after: State) -> Int {
  after.lots.sum(size_of) - before.lots.sum(size_of)
}

spec fn size_of(lot: Lot) -> Int { lot.wafers.size }
