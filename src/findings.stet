// Judges wafers against a customer's limits. The result is the body of a certificate.
import json { Json }
import ./estimate { Estimate, Sample, estimate_at, is_bracketed, is_estimate }
import ./layout { Layout, Piece, PieceNumber }
import ./reading { Property, Value }

// Both ends are inclusive. With neither, the property is reported whatever its value.
pub data Limit is Json { property: Property, min: Value?, max: Value? }
  where is_in_order(min, max), "min can't be above max"

fn is_in_order(low: Value?, high: Value?) -> Bool {
  (low else return true) <= (high else return true)
}

pub type Limits = List<Limit>
  where not it.is_empty() and has_no_repeats(it), "must name one or more properties, once each"

fn has_no_repeats(limits: [Limit]) -> Bool {
  Property.all.all(property => limits.count(limit => limit.property == property) <= 1)
}

// `unbracketed` means that there's no valid reading on one side of the wafer, or on either.
pub type Verdict = in_spec | out_of_spec | unbracketed

pub data Check is Json { property: Property, verdict: Verdict, estimate: Estimate? }

fn check_limit(samples: [Sample], wafer: Piece, limit: Limit) -> Check {
  claim result.property == limit.property
  claim result.estimate == estimate_at(samples, limit.property, wafer)
  claim (result.verdict is :unbracketed) == not is_bracketed(samples, limit.property, wafer)
  claim (result.verdict is :in_spec) == meets(result, limit)

  estimate = estimate_at(samples, limit.property, wafer)
  verdict: Verdict = match estimate?.value {
    none => :unbracketed
    some(value) if is_in_order(limit.min, value) and is_in_order(value, limit.max) => :in_spec
    some(_) => :out_of_spec
  }

  Check { property: limit.property, verdict, estimate }
}

// The check shows a value of the limit's property, and the value is within the limit.
pub spec fn meets(shown: Check, limit: Limit) -> Bool {
  shown.property == limit.property
    and shown.estimate is some(found)
    and not (limit.min is some(low) and found.value < low)
    and not (limit.max is some(high) and found.value > high)
}

pub data WaferFinding is Json {
  number: PieceNumber,
  start_um: Int,
  thickness_um: Int,
  qualifies: Bool,
  checks: List<Check>,
}

// All that's known of an ingot now.
pub data Survey { serial: Text, layout: Layout, samples: List<Sample> }

fn Survey.judge(self, number: PieceNumber, limits: Limits) -> WaferFinding {
  // This is the rule, which evidence.stet carries over to the stored readings.
  claim result.number == number and @gives(result, limits)

  // A draft never disagrees with the fill that picked its wafers.
  claim result.qualifies == @is_within(number, limits)

  // Nor does it disagree with the list of pieces, though `gives` would let a half round either way.
  claim @layout.pieces.get(number - 1) is some(piece)
    and every done in result.checks { done.estimate == estimate_at(@samples, done.property, piece) }

  wafer = @layout.find(:wafer, number) else panic("a lot holds only wafers")
  checks = limits.map(limit => check_limit(@samples, wafer, limit))
  qualifies = checks.all(done => done.verdict is :in_spec)
  WaferFinding {
    number,
    start_um: wafer.start_um,
    thickness_um: wafer.thickness_um,
    qualifies,
    checks,
  }
}

// The piece is a wafer, and has an estimate within each of these limits.
pub spec fn Survey.is_within(self, number: Int, limits: [Limit]) -> Bool {
  @layout.pieces.get(number - 1) is some(piece) and piece.kind is :wafer and every limit in limits {
    estimate_at(@samples, limit.property, piece) is some(found)
      and not (limit.min is some(low) and found.value < low)
      and not (limit.max is some(high) and found.value > high)
  }
}

pub fn Survey.qualifies(self, number: PieceNumber, limits: [Limit]) -> Bool {
  claim result == @is_within(number, limits)

  wafer = @layout.find(:wafer, number) else return false
  limits.all(limit => check_limit(@samples, wafer, limit).verdict is :in_spec)
}

// The wafer has its own estimate for each limit, and qualifies exactly if they meet them all.
pub spec fn Survey.gives(self, wafer: WaferFinding, limits: [Limit]) -> Bool {
  @layout.pieces.get(wafer.number - 1) is some(piece)
    and piece.kind is :wafer
    and wafer.is_judged_by(limits)
    and every done in wafer.checks { is_estimate(done.estimate, @samples, done.property, piece) }
}

pub spec fn WaferFinding.is_judged_by(self, limits: [Limit]) -> Bool {
  @checks.size == limits.size
    and (every i in 0..limits.size { @checks[i].property == limits[i].property })
    and @qualifies == every i in 0..limits.size { meets(@checks[i], limits[i]) }
}

// `readings` has only those that the estimates use. So two Findings are equal unless something
// that they rely on differs, and comparing them tells whether a certificate needs amending.
pub data Findings is Json { ingot_serial: Text, readings: List<Sample>, wafers: List<WaferFinding> }

pub fn Survey.assess(self, numbers: [PieceNumber], limits: Limits) -> Findings {
  // It has just the wafers that were asked for, and all that `judge` claims is true of each.
  claim result.wafers.map(wafer => wafer.number) == numbers
  claim every wafer in result.wafers { wafer == @judge(wafer.number, limits) }

  wafers = numbers.map(number => @judge(number, limits))
  used = readings_used(wafers)
  Findings {
    ingot_serial: @serial,
    readings: @samples.filter(sample => used.has(sample.reading)),
    wafers,
  }
}

fn readings_used(wafers: [WaferFinding]) -> Set<Int> {
  var used = Set<Int>()
  for wafer in wafers {
    for done in wafer.checks {
      found = done.estimate else continue
      used.extend([found.seed_side_reading, found.tail_side_reading])
    }
  }

  used
}

// The numbers of the wafers that don't qualify.
pub fn Findings.unqualified(self) -> List<PieceNumber> {
  claim every wafer in @wafers { wafer.qualifies or result.has(wafer.number) }
  claim result.size == @wafers.count(wafer => not wafer.qualifies)

  @wafers.filter(wafer => not wafer.qualifies).map(wafer => wafer.number)
}
