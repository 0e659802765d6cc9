// The largest ingot that the limits allow, with the most test slices, and each piece listed by
// itself.
import json
import web
import ./running { Made, measure, most_pieces }

// That makes 100, with one at each end.
pub fn is_slice(piece: Int) -> Bool {
  piece == most_pieces or (piece % 200 == 1 and piece < 19_800)
}

pub fn slices() -> List<Int> { List.filled_by(most_pieces, at => at + 1).filter(is_slice) }

pub fn form(serial: Str) -> Text {
  cuts = List.filled_by(most_pieces, at => {
    kind = if is_slice(at + 1) { "test_slice" } else { "wafer" }
    json.object().put("kind", kind).put("thickness_um", 400).put("saw_loss_um", 100).finish()
  })

  "\{\"serial\":\"{serial}\",\"length_um\":10000000,\"cuts\":[{cuts.join(",")}]}"
}

// Its wafers meet an order's limits if `lifetime` is 10 or more. That's the last of the four
// properties, so a fill has to estimate them all either way. Returns the ingot's id.
pub fn add_stock(api: web.Client, serial: Str, lifetime: Int) -> Text {
  ingot = api.post_json<Made>("/ingots", form(serial)).id
  measure(api, ingot, slices(), (_, property) => if property == "lifetime_us" {
    lifetime
  } else {
    10
  })

  ingot
}
