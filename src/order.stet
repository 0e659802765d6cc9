// How many wafers a customer wants, and on what terms.
import ./findings { Limits }
import ./lot { Lot, max_wafers }
import ./signature { Signature }
import ./words { Name }

pub type Quantity = Int where 1 <= it <= 5_000
pub type LotSize = Int where 1 <= it <= max_wafers

pub type Stage = open | closed

pub data Order {
  customer: Text,
  reference: Name,
  limits: Limits,
  quantity: Quantity,
  lot_size: LotSize,
  entered: Signature,
  stage: Stage = :open,
}

// Whether this may be a new lot of the order.
pub fn Order.admits(self, lot: Lot) -> Bool {
  @stage is :open
    and lot.customer == @customer
    and lot.first_reference == @reference
    and lot.limits == @limits
    and lot.wafers.size <= @lot_size
}
