// The cuts that scenes enter, and the form that they're sent in.
import json { Json }

// Equal pieces in a row. With these defaults, each takes 1,000 µm.
pub data Run is Json {
  kind: Text,
  thickness_um: Int = 800,
  saw_loss_um: Int = 200,
  count: Int? = none,
}

pub const one_slice = Run { kind: "test_slice" }
pub const one_wafer = Run { kind: "wafer" }

pub fn scrap(thickness_um: Int) -> Run { Run { kind: "scrap", thickness_um, saw_loss_um: 0 } }

// The ingot is 10,000 µm long, and its pieces are evenly spaced. Pieces 1, 5 and 9 are test slices,
// 2 to 4 and 6 to 8 are wafers, and 10 is scrap.
pub const sample_cuts: List<Run> = [
  one_slice,
  Run { ..one_wafer, count: 3 },
  one_slice,
  Run { ..one_wafer, count: 3 },
  one_slice,
  scrap(1_000),
]

// The same, but the saw took 1,000 µm more after piece 5.
pub fn shifted_cuts() -> List<Run> {
  var cuts = copy sample_cuts
  cuts[2].saw_loss_um += 1_000
  cuts
}

// The sample cuts, with every piece of one kind changed to another.
pub fn swapped_cuts(from: Str, to: Str) -> List<Run> {
  sample_cuts.map(run => if run.kind == from { Run { ..run, kind: to } } else { run })
}

// That many wafers, between two test slices.
pub fn cuts_with(wafers: Int) -> List<Run> {
  [one_slice, Run { ..one_wafer, count: wafers }, one_slice]
}

// Unless a length is given, it's what the cuts add up to.
pub fn ingot_form(serial: Str, cuts: List<Run> = sample_cuts, length_um: Int? = none) -> Text {
  total_um = cuts.sum(run => (run.count else 1) * (run.thickness_um + run.saw_loss_um))
  json.object()
    .put("serial", serial)
    .put("length_um", length_um else total_um)
    .put("cuts", cuts)
    .finish()
}
