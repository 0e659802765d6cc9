// Wafers from one ingot that are sold together.
import server/store
import ./findings { Limits }
import ./layout { PieceNumber }
import ./signature { Signature }
import ./words { Name }

// These keep a certificate, and the work of amending all of an ingot's, to a bounded size.
pub const max_wafers = 5_000
pub const max_per_ingot = 2_000

pub type WaferNumbers = List<PieceNumber> where 1 <= it.size <= max_wafers

pub type Stage = open | shipped | canceled

pub data Lot {
  customer: Text,
  ingot: Text,
  first_reference: Name,  // What it was made with. `State.reference_of` gives the one to show.
  wafers: WaferNumbers,
  limits: Limits,
  entered: Signature,
  stage: Stage = :open,
  closed: Signature? = none,
  order: Text? = none,  // A lot that was made by hand has none.
}

pub Lot is store.Row { first_reference as "reference" }

// A canceled lot is found only by its order, so it's no longer reassessed and its wafers are free.
pub data LotIndexes {
  order: store.Index<Text>,
  ingot: store.Index<Text>,
  wafer: store.Index<(Text, Int)>,
}

pub LotIndexes is store.Indexes<Text, Lot> {
  fn add_keys(edit self, _id: Text, lot: Lot) {
    claim every key: Text {
      @order.has(key) == ((old @order).has(key) or lot.order == key)
    }

    claim every key: Text {
      @ingot.has(key)
        == ((old @ingot).has(key) or (lot.stage is not :canceled and key == lot.ingot))
    }

    claim every key: (Text, Int) {
      @wafer.has(key)
        == ((old @wafer).has(key)
          or (lot.stage is not :canceled
            and key.0 == lot.ingot
            and any number in lot.wafers { number == key.1 }))
    }

    if lot.order is some(id) { @order.add(id) }
    if lot.stage is :canceled { return }
    @ingot.add(lot.ingot)

    // This is what keeps a wafer from being sold twice.
    for number in lot.wafers { @wafer.add_unique((lot.ingot, number)) }
  }
}
