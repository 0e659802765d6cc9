// Each kind of request that's refused when memory is short, at its largest.
import web
import ./running {
  Made, Outcome, add_measured_ingot, add_order, fill_order, ingot_form, largest_lot, lot_form,
  most_wafers, order_form, quarter, send,
}

// When each kind in turn is sent until it's refused, `tries` is more than there can be room for.
// The first kind takes nearly all of the memory.
pub table Work | tries: Size {
  ingot        | 1_000
  pieces       | 200
  lot          | 40
  order        | 1_000
  fill         | 12
}

// One request that's ready to send, with the rows that it needs already saved.
pub data Prepared { work: Work, customer: Text, serial: Text, ingot: Text = "", order: Text = "" }

// Prepares that many requests, going round the kinds.
pub fn prepare(api: web.Client, customer: Str, kinds: [Work], count: Size) -> List<Prepared> {
  var prepared = List<Prepared>()
  for at in 0..count {
    work = kinds[at % kinds.size]
    prepared.push(prepare_one(api, customer, work, "{work}-{at}"))
  }

  prepared
}

fn prepare_one(api: web.Client, customer: Str, work: Work, serial: Str) -> Prepared {
  made = Prepared { work, customer, serial }
  match work {
    :ingot | :order => made
    :pieces => Prepared { ..made, ingot: api.post_json<Made>("/ingots", ingot_form(serial, 1)).id }
    :lot | :fill => Prepared {
      ..made,
      ingot: add_measured_ingot(api, serial, largest_lot),
      order: add_order(api, customer, largest_lot),
    }
  }
}

pub fn Prepared.send(self, api: web.Client) -> Outcome {
  match @work {
    :ingot => send(api, "POST", "/ingots", ingot_form(@serial, most_wafers))
    :pieces => send(api, "PUT", "/ingots/{@ingot}", ingot_form(@serial, most_wafers))
    :lot => send(api, "POST", "/lots", lot_form(@customer, @ingot, quarter(0)))
    :order => send(api, "POST", "/orders", order_form(@customer, 1))
    :fill => fill_order(api, @order, @ingot)
  }
}
