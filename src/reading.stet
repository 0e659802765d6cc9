// What's measured on a test slice.
import json { Json }
import ./layout { PieceNumber }
import ./signature { Signature }
import ./words { Remark }

// Each name ends with its unit, so that a reading and a limit can't be in different ones.
pub type Property = resistivity_ohm_cm | oxygen_ppma | carbon_ppma | lifetime_us
pub Property is Json

pub type Millionths = Decimal(6)
pub type Value = Millionths where 0 <= it <= 100_000

// A correction names the reading that replaces this one, and a discard names none.
pub data Withdrawal { reason: Remark, replaced_by: Int?, entered: Signature }

// A reading is valid until it's withdrawn. An ingot's readings are numbered from 1.
pub data Reading is Json {
  slice: PieceNumber,
  property: Property,
  value: Value,
  entered: Signature,
  withdrawal: Withdrawal? = none,
}
