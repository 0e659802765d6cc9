// Chooses the wafers that a fill takes from one ingot.
import ./findings { Limit, Survey }
import ./layout { PieceNumber }

// The first wafers from the seed end that aren't sold, and are within all of the limits.
pub fn pick(survey: Survey, limits: [Limit], sold: Set<Int>, wanted: Size) -> List<PieceNumber> {
  claim result.size <= wanted
  claim every number in result { not sold.has(number) and survey.is_within(number, limits) }
  claim every j in 0..result.size {
    every i in 0..j { result[i] < result[j] }
  }

  // It leaves such a wafer only if it had enough before it got there.
  claim every number: PieceNumber {
    if not sold.has(number) and survey.is_within(number, limits) and not result.has(number) {
      result.size == wanted and every picked in result { picked < number }
    }
  }

  var picks = List<PieceNumber>()
  for at in 0..survey.layout.pieces.size {
    if picks.size == wanted { break }
    number = at + 1
    if not sold.has(number) and survey.qualifies(number, limits) { picks.push(number) }
  }

  picks
}
