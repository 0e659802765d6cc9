// Checks that a change left no lot out of step with its ingot. It's kept apart from drafting.stet,
// so that it catches a mistake there as well as a route that forgets to reassess.
import ./findings { Findings, Survey }
import ./lot { Stage }
import ./state { State }

pub fn is_kept(before: State, after: State) -> Bool {
  by_ingot = touched_lots(before, after).keys().group_by(id => after.lots.get(id)?.ingot)
  by_ingot.all((ingot, ids) => {
    survey = after.survey(ingot else return false)
    ids.all(id => is_fresh(after, id, survey))
  })
}

fn is_fresh(state: State, id: Str, survey: Survey) -> Bool {
  lot = state.lot(id)
  if lot.stage is :canceled {
    return not state.drafts.has(id) and not state.recalls.has(id)
  }

  findings = survey.assess(lot.wafers, lot.limits)
  has_right_draft(state, id, findings) and has_right_recall(state, id, lot.stage, findings)
}

// The findings are either the lot's latest certificate or its draft, and not both.
fn has_right_draft(state: State, id: Str, findings: Findings) -> Bool {
  is_released = state.released_findings(id) == findings
  match state.drafts.get(id) {
    some(draft) => draft.findings == findings and not is_released
    none => is_released
  }
}

fn has_right_recall(state: State, id: Str, stage: Stage, findings: Findings) -> Bool {
  failed = findings.wafers.filter(wafer => stage is :shipped and not wafer.qualifies)
  match state.recalls.get(id) {
    some(recall) => recall.wafers == failed and not failed.is_empty()
    none => failed.is_empty()
  }
}

// The lots whose own rows, or whose ingot's, differ between the two states.
fn touched_lots(before: State, after: State) -> Set<Text> {
  var ingots = Set<Text>(), lots = Set<Text>()
  _ = after.ingots.all_changes(before.ingots, (id, _, _) => collect(edit ingots, id))
  _ = after.readings.all_changes(before.readings, ((id, _), _, _) => collect(edit ingots, id))
  _ = after.lots.all_changes(before.lots, (id, _, _) => collect(edit lots, id))
  _ = after.drafts.all_changes(before.drafts, (id, _, _) => collect(edit lots, id))
  _ = after.recalls.all_changes(before.recalls, (id, _, _) => collect(edit lots, id))
  _ = after.certificates.all_changes(before.certificates, ((id, _), _, _) => collect(edit lots, id))
  for ingot in ingots { lots.extend(after.lots_from(ingot)) }

  lots
}

// Returns true, so that `all_changes` goes on to the next row.
fn collect(edit ids: Set<Text>, id: Str) -> Bool {
  ids.add(id)
  true
}
