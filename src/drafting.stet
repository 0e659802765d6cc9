// Keeps each lot's draft in step with its ingot's valid readings. That's done in the same change as
// whatever calls for it, so a crash can't come between a withdrawal and its drafts.
import error
import server/saved_state { Tx }
import ./certificate { Certificate }
import ./findings { Survey }
import ./signature { Signature }
import ./state { Draft, State }
import ./words { Remark }

pub fn reassess_ingot(edit state: State, edit tx: Tx, ingot: Str) {
  survey = state.survey(ingot)
  for id in state.lots_from(ingot) { reassess_lot(edit state, edit tx, id, survey) }
}

pub fn reassess_lot(edit state: State, edit tx: Tx, id: Str, survey: Survey) {
  lot = state.lot(id)
  findings = survey.assess(lot.wafers, lot.limits)
  if state.released_findings(id) == findings {
    state.drafts.remove(id)
  } else if state.drafts.get(id)?.findings != findings {
    state.drafts.put(id, Draft { id: tx.new_id(), findings, drafted_at: tx.now })
  }
}

// Turns a lot's draft into its next certificate, and returns the revision. The manager names the
// draft, so that one which changed after they read it isn't released unseen.
pub fn release(
  edit state: State,
  lot: Str,
  draft_id: Str,
  note: Remark?,
  released: Signature,
) -> Int {
  claim if succeeds {
    (old state).drafts.row(lot) is some(named)
      and named.id == draft_id
      and state.certificates.row((lot, result))?.findings == named.findings
  }

  customer = error.found(state.lots.get(lot)).customer
  draft = state.drafts.get(lot) else fail stale_draft()
  if draft.id != draft_id { fail stale_draft() }

  // An amendment may have wafers that don't qualify, since that's how their customer is told.
  revision = state.latest_revision(lot) + 1
  if revision == 1 and draft.findings.unqualified().first() is some(number) {
    fail error.conflict("wafer {number} doesn't qualify", code: "unqualified_wafers")
  }

  state.certificates.insert((lot, revision), Certificate {
    customer,
    findings: draft.findings,
    note,
    released,
  })

  state.drafts.remove(lot)
  revision
}

fn stale_draft() -> error.Error {
  error.conflict("that isn't the lot's present draft", code: "stale_draft")
}
