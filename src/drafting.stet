// Keeps each lot's draft in step with its ingot's valid readings. That's done in the same change as
// whatever calls for it, so a crash can't come between a withdrawal and its drafts.
import server/saved_state { Tx }
import ./findings { Survey }
import ./state { Draft, State }

pub fn reassess_ingot(edit state: State, edit tx: Tx, ingot: Str) {
  survey = state.survey(ingot)
  for id in state.lots_from(ingot) { reassess_lot(edit state, edit tx, id, survey) }
}

pub fn reassess_lot(edit state: State, edit tx: Tx, id: Str, survey: Survey) {
  lot = state.lot(id)
  findings = survey.assess(lot.wafers, lot.limits)
  if state.drafts.get(id)?.findings != findings {
    state.drafts.put(id, Draft { id: tx.new_id(), findings, drafted_at: tx.now })
  }
}
