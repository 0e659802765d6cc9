// Makes the lots that an order still needs.
import server/saved_state { Tx }
import ./drafting
import ./findings { Limit }
import ./lot { Lot, max_per_ingot }
import ./order { Order }
import ./picking { pick }
import ./progress
import ./signature { sign }
import ./state { State }

// Takes wafers from each ingot in turn. They have to be within the guard band, which may be empty,
// as well as the order's limits. Returns the ids of the new lots.
pub fn fill(edit state: State, edit tx: Tx, id: Str, ingots: [Text], band: [Limit]) -> List<Text> {
  var made = List<Text>()
  for ingot in ingots {
    needed = progress.counts(state, id).needed
    if needed == 0 { break }
    made.append(fill_from(edit state, edit tx, id, ingot, band, needed))
  }

  made
}

fn fill_from(
  edit state: State,
  edit tx: Tx,
  id: Str,
  ingot: Str,
  band: [Limit],
  needed: Size,
) -> List<Text> {
  spare_lots = max_per_ingot - state.lots.count_by(it => it.ingot, ingot)
  if spare_lots <= 0 { return [] }

  Order { customer, reference, limits, lot_size, .. } = state.order(id)
  survey = state.survey(ingot)
  picks = pick(survey, limits + band, state.sold_wafers(ingot), min(needed, spare_lots * lot_size))
  var made = List<Text>()
  for wafers in picks.chunks(lot_size) {
    lot = Lot {
      customer,
      ingot,
      reference,
      wafers,
      limits: copy limits,
      entered: sign(tx),
      order: id,
    }

    made.push(drafting.add_lot(edit state, edit tx, lot, survey))
  }

  made
}
