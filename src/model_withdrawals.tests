// Runs generated histories in which withdrawals meet each kind of obstacle, and compares shipments
// with a plain model, which calls none of the server's code.
import server/scenarios { Reply, kill, start }
import ./order_scene { Shop, open_shop }
import ./scene { Plant, on_full_disk, with_server }

type Which = Int where 0 <= it <= 1  // One of the two ingots, or of an ingot's two slices.
type Kind = correction | discard
type Obstacle = nothing | full_disk | long_queue | wrong_role | same_value | no_such_reading
type Step = withdraw(ingot: Which, slice: Which, kind: Kind, obstacle: Obstacle) | restart
type Steps = List<Step> where it.size <= 30  // Each may ship a wafer of both ingots.

// A slice's valid reading, and whether a withdrawal of it was refused for room or time.
data Reading { slice: Int, number: Int, is_unsaved: Bool = false }

// Each reading's value is its number, so that no correction repeats one.
data Ingot { plant: Plant, readings: List<Reading>, entered: Int, unsold: Int = 2 }

fn add_ingot(shop: Shop, serial: Str) -> Ingot {
  plant = shop.a.add_half_measured(serial, 30)
  expect plant.measure(32, "2").status() == 201 and plant.correct_reading(1, "3").status() == 201
  readings = [Reading { slice: 1, number: 3 }, Reading { slice: 32, number: 2 }]
  Ingot { plant, readings, entered: 3 }
}

fn Ingot.send(self, kind: Kind, number: Int) -> Reply {
  match kind {
    :correction => @plant.correct_reading(number, "{@entered + 1}")
    :discard => @plant.discard(number)
  }
}

fn Ingot.withdraw(edit self, shop: Shop, at: Which, kind: Kind, obstacle: Obstacle) {
  Reading { slice, number, .. } = @readings[at]
  reply = match obstacle {
    :nothing => @send(kind, number)
    :full_disk => on_full_disk(() => @send(kind, number))
    :long_queue => shop.behind_fills(4, 12s, () => @send(kind, number))
    :wrong_role => Plant { ..@plant, technician: shop.buyer }.discard(number)
    :same_value => @plant.correct_reading(number, "{number}")

    // The next reading will get this number, and mustn't stop shipments because of this.
    :no_such_reading => {
      _ = shop.behind_fills(4, 12s, () => @send(kind, @entered + 1))
      return
    }
  }

  match (obstacle, reply.status()) {
    (:wrong_role, 403) | (:same_value, 409) => {}
    (:full_disk, 507) | (:long_queue, 503) => @readings[at].is_unsaved = true
    (:nothing | :long_queue, 200 | 201) => {
      @entered += 1
      if kind is :discard { expect @plant.measure(slice, "{@entered}").status() == 201 }
      @readings[at] = Reading { slice, number: @entered }
    }
    else => panic("{obstacle} got {reply.status()}")
  }
}

// Tries a new lot, whose certificate is current.
fn Ingot.check_shipping(edit self, shop: Shop) {
  lot = @plant.certify(shop.customer, [@unsold], `[{"property":"resistivity_ohm_cm"}]`)
  reply = @plant.ship(lot)
  unsaved = @readings.filter(reading => reading.is_unsaved)
  expect reply.status() == if unsaved.is_empty() { 204 } else { 409 }
  if unsaved.is_empty() {
    @unsold += 1
    return
  }

  expect reply.text_at("error") == "withdrawal_unsaved"
  expect unsaved.any(reading => reply.text_at("message").contains("reading {reading.number} "))
  expect @plant.cancel(lot).status() == 204
}

test "a lot is stopped exactly while a refused withdrawal's reading is valid" (steps: Steps)
    with scenarios {
  set_time_limit(10m)
  with_server(() => {
    shop = open_shop()
    var ingots = [add_ingot(shop, "C"), add_ingot(shop, "D")]
    for step in steps {
      match step {
        :withdraw(at, slice, kind, obstacle) => ingots[at].withdraw(shop, slice, kind, obstacle)
        :restart => {
          kill()
          start([])
          for edit ingot in ingots {
            for edit reading in ingot.readings { reading.is_unsaved = false }
          }
        }
      }

      for edit ingot in ingots { ingot.check_shipping(shop) }
    }
  })
}
