// Runs generated histories of two orders against the server and against a plain model, which calls
// none of the server's code, and compares their counts and references after each step.
import json { Json }
import server/scenarios { Reply }
import ./order_scene { Counts, Shop, new_lots, open_shop }
import ./scene { Plant, refusal, with_server }

type Which = Int where 0 <= it <= 1      // One of the two ingots, or of the two orders.
type LotIndex = Int where 0 <= it <= 11  // It wraps around the lots that there are.
type Level = Int where 2 <= it <= 18     // In ohm cm.
type PurchaseOrder = Int where 7 <= it <= 9

type Step =
  | correct(Which, Level)
  | fill(order: Which, first: Which, takes_both: Bool, at_least: Level?)
  | release(Which)
  | ship(LotIndex)
  | deliver(Which)
  | cancel(LotIndex)
  | close(Which)
  | rename(Which, PurchaseOrder)

// `level` is what piece 1 reads, and `reading` is that reading's number.
data Ingot { plant: Plant, serial: Text, level: Int = 10, reading: Int = 1 }

fn Ingot.tenths(self, wafer: Int) -> Int { @level * (11 - wafer) + 20 * (wafer - 1) }

fn Ingot.qualifies(self, wafer: Int) -> Bool { 120 <= @tenths(wafer) <= 170 }

data Order {
  id: Text,
  quantity: Int,
  lot_size: Int,
  reference: Text = "PO-7",
  is_closed: Bool = false,
}

type Stage = open | shipped | canceled

data Lot {
  id: Text = "",
  order: Int,
  ingot: Int,
  wafers: List<Int>,
  stage: Stage = :open,
  certified_on: Int? = none,      // The reading that its latest certificate uses.
  issued_under: List<Text> = [],  // Each revision's reference.
}

data Model { shop: Shop, ingots: List<Ingot>, orders: List<Order>, lots: List<Lot> = [] }

fn Model.failing(self, lot: Lot) -> Int {
  lot.wafers.count(wafer => not @ingots[lot.ingot].qualifies(wafer))
}

fn Model.has_draft(self, lot: Lot) -> Bool {
  lot.stage is not :canceled and lot.certified_on != @ingots[lot.ingot].reading
}

fn Model.is_free(self, ingot: Int, wafer: Int) -> Bool {
  @lots.all(lot => lot.ingot != ingot or lot.stage is :canceled or not lot.wafers.has(wafer))
}

fn Model.counts(self, at: Int) -> Counts {
  gone = @lots.filter(lot => lot.order == at and lot.stage is :shipped)
  open = @lots.filter(lot => lot.order == at and lot.stage is :open)
  recalled = gone.sum(lot => @failing(lot))
  shipped = gone.sum(lot => lot.wafers.size) - recalled
  reserved = open.sum(lot => lot.wafers.size)
  Order { quantity, is_closed, .. } = @orders[at]
  Counts {
    shipped,
    recalled,
    reserved,
    needed: if is_closed { 0 } else { quantity - min(shipped + reserved, quantity) },
    surplus: max(shipped + reserved, quantity) - quantity,
    blocked_lots: open.filter(lot => @failing(lot) > 0).map(lot => lot.id),
  }
}

fn outcome(reply: Reply) -> Text {
  if reply.status() < 400 { "{reply.status()}" } else { refusal(reply) }
}

// Takes the step in the model and on the server.
fn Model.play(edit self, step: Step) {
  match step {
    :correct(at, level) => @correct(at, level)
    :fill(order, first, takes_both, at_least) =>
      @fill(order, [first, 1 - first][..if takes_both { 2 } else { 1 }], at_least)
    :release(order) => @release(order)
    :ship(at) => @ship(at % @lots.size)
    :deliver(order) => {
      @release(order)
      for at in 0..@lots.size {
        if @lots[at].order == order { @ship(at) }
      }
    }
    :cancel(at) => {
      edit lot = @lots[at % @lots.size]
      expect @shop.a.cancel(lot.id).status() == if lot.stage is :open { 204 } else { 409 }
      if lot.stage is :open { lot.stage = :canceled }
    }
    :close(at) => {
      expect @shop.close(@orders[at].id).status() == if @orders[at].is_closed { 409 } else { 204 }
      @orders[at].is_closed = true
    }
    :rename(at, number) => {
      @orders[at].reference = "PO-{number}"
      expect @shop.correct_reference(@orders[at].id, "PO-{number}").status() == 200
    }
  }
}

fn Model.correct(edit self, at: Int, level: Level) {
  edit ingot = @ingots[at]
  if level == ingot.level { return }
  ingot.reading = ingot.plant.correct_reading(ingot.reading, "{level}").int_at("number")
  ingot.level = level
}

fn Model.fill(edit self, order: Int, ingots: [Int], at_least: Level?) {
  band = at_least.map(level => "[\{\"property\":\"resistivity_ohm_cm\",\"min\":{level}}]")
  reply = @shop.fill(@orders[order].id, ingots.map(at => @ingots[at].plant), band)
  expect outcome(reply) == if @orders[order].is_closed { "409 order_closed" } else { "200" }
  if @orders[order].is_closed { return }

  earlier = @lots.size
  for ingot in ingots {
    var taken = 0
    for wafer in 2..=10 {
      if at_least is some(level) and @ingots[ingot].tenths(wafer) < 10 * level { continue }
      if @counts(order).needed > 0 and @is_free(ingot, wafer) and @ingots[ingot].qualifies(wafer) {
        if taken % @orders[order].lot_size == 0 { @lots.push(Lot { order, ingot, wafers: [] }) }
        @lots[@lots.size - 1].wafers.push(wafer)
        taken += 1
      }
    }
  }

  expect @shop.picks(reply)
    == @lots[earlier..].map(lot => @ingots[lot.ingot].serial + json.encode(lot.wafers))
  for at, id in new_lots(reply) { @lots[earlier + at].id = id }
}

// Releases all of the order's drafts, the newest lot's first.
fn Model.release(edit self, order: Int) {
  waiting = @lots.filter(lot => lot.order == order and @has_draft(lot)).reversed()
  if waiting.is_empty() { return }
  reply = @shop.release_together(@orders[order].id, @shop.drafts(waiting.map(lot => lot.id)))
  if waiting.find_where(lot => lot.certified_on is none and @failing(lot) > 0) is some(at) {
    expect refusal(reply) == "409 unqualified_wafers"
    expect reply.text_at("message").starts_with("draft {at + 1} ")
    return
  }

  expect reply.status() == 201
  for edit lot in @lots {
    if not waiting.has(lot) { continue }
    lot.certified_on = @ingots[lot.ingot].reading
    lot.issued_under.push(@orders[order].reference)
  }
}

fn Model.ship(edit self, at: Int) {
  expected = @shipping_outcome(@lots[at])
  expect outcome(@shop.a.ship(@lots[at].id)) == expected
  if expected == "204" { @lots[at].stage = :shipped }
}

fn Model.shipping_outcome(self, lot: Lot) -> Text {
  if lot.stage is not :open { return "409 lot_closed" }
  if @has_draft(lot) or @failing(lot) > 0 { return "409 not_certified" }
  total = @counts(lot.order).shipped + lot.wafers.size
  if total > @orders[lot.order].quantity { "409 over_quantity" } else { "204" }
}

data Changes { previous_reference: Text? }
data Heading is Json { reference: Text, changes: Changes? }
data Drafts is Json { items: List<Heading> }

// What a draft or a certificate shows, given the references of the revisions before it.
fn heading(reference: Str, earlier: [Text]) -> Heading {
  previous = earlier.last() else return Heading { reference, changes: none }
  changes = Changes { previous_reference: if previous == reference { none } else { previous } }
  Heading { reference, changes }
}

fn Model.check_drafts(self) {
  waiting = @lots.filter(lot => @has_draft(lot))
  expected = waiting.map(lot => heading(@orders[lot.order].reference, lot.issued_under))
  expect json.try_decode<Drafts>(@shop.manager.get("/drafts?limit=200").body)?.items == expected
}

fn Model.check_certificates(self) {
  for lot in @lots {
    for at, reference in lot.issued_under {
      issued = @shop.buyer.get("/certificates/{lot.id}/{at + 1}")
      expect json.try_decode<Heading>(issued.body) == heading(reference, lot.issued_under[..at])
    }
  }
}

fn Model.check_references(self) {
  expect @shop.references("/orders") == @orders.map(order => order.reference)
  expect @shop.references("/lots?limit=200") == @lots.map(lot => @orders[lot.order].reference)
  recalled = @lots.filter(lot => lot.stage is :shipped and @failing(lot) > 0)
  expect @shop.references("/recalls") == recalled.map(lot => @orders[lot.order].reference)
}

// The first order has shipped, and has replacements waiting for three recalled wafers.
const opening: List<Step> = [
  :fill(0, 0, false, none),
  :deliver(0),
  :correct(0, 6),
  :fill(0, 1, false, none),
]

test "the server agrees with a plain model of orders" (steps: List<Step>) with scenarios {
  set_time_limit(10m)
  with_server(() => {
    shop = open_shop()
    var model = Model {
      shop,
      ingots: [Ingot { plant: shop.a, serial: "A" }, Ingot { plant: shop.b, serial: "B" }],
      orders: [
        Order { id: shop.order(5, 2), quantity: 5, lot_size: 2 },
        Order { id: shop.order(7, 3), quantity: 7, lot_size: 3 },
      ],
    }

    for step in opening + steps {
      model.play(step)
      for at, order in model.orders { expect shop.counts(order.id) == model.counts(at) }
      model.check_references()
      model.check_drafts()
    }

    model.check_certificates()
  })
}
