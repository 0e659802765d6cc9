// Keeps each lot's draft and recall in step with its ingot's valid readings. That's done in the
// same change as whatever calls for it, so a crash can't come between a withdrawal and its drafts.
import error
import json { Json }
import server/saved_state { Tx }
import ./certificate { Certificate }
import ./evidence
import ./findings { Findings, Survey }
import ./layout { PieceNumber }
import ./lot { Lot }
import ./signature { Signature }
import ./state { Draft, Recall, State }
import ./words { Remark }

// The lots that a change gave a new draft, and all of the ingot's shipped wafers that don't
// qualify.
pub data Impact is Json { drafted_lots: List<Text> = [], recalls: List<RecalledWafers> = [] }
pub data RecalledWafers { lot: Text, wafers: List<PieceNumber> }

pub fn reassess_ingot(edit state: State, edit tx: Tx, ingot: Str) -> Impact {
  claim if (old state).follows_readings_except(ingot) { state.follows_readings() }

  survey = state.survey(ingot)
  ids = state.lots_from(ingot)
  var impact = Impact {}
  for at, id in ids {
    invariant if (old state).follows_readings_except(ingot) { state.follows_readings_except(ingot) }
    invariant every i in 0..at { state.is_up_to_date(ids[i]) }

    reassess_lot(edit state, edit tx, id, survey, edit impact)
  }

  impact
}

fn reassess_lot(edit state: State, edit tx: Tx, id: Str, survey: Survey, edit impact: Impact) {
  proved require state.lots.row(id) is some(row)
    and row.stage is not :canceled
    and state.has_survey(row.ingot, survey)
  claim state.is_up_to_date(id)
  claim every other: Text {
    if (old state).is_up_to_date(other) { state.is_up_to_date(other) }
  }

  lot = state.lot(id)
  findings = survey.assess(lot.wafers, lot.limits)
  proof evidence.assessment_is_right(findings, lot, survey, state.readings)
  if redraft(edit state, edit tx, id, findings) { impact.drafted_lots.push(id) }

  unqualified = findings.unqualified()
  if lot.stage is :shipped and not unqualified.is_empty() {
    state.recalls.put(id, Recall { wafers: findings.wafers.filter(wafer => not wafer.qualifies) })
    impact.recalls.push(RecalledWafers { lot: id, wafers: unqualified })
  } else {
    state.recalls.remove(id)
  }
}

// Saves a new lot with its first draft, and returns its id.
pub fn add_lot(edit state: State, edit tx: Tx, lot: Lot, survey: Survey) -> Text {
  proved require state.has_survey(lot.ingot, survey)
  claim (old state).lots.row(result) is none and state.lots.row(result) == lot
  claim state.lots.differs_only_at((old state).lots, result)
  claim if (old state).sells_each_wafer_once()
      and every number in lot.wafers { not (old state).is_in_live_lot(lot.ingot, number) } {
    state.sells_each_wafer_once()
  }

  claim if lot.stage is :open {
    every number: PieceNumber {
      state.is_in_live_lot(lot.ingot, number)
        == ((old state).is_in_live_lot(lot.ingot, number) or lot.wafers.has(number))
    }
  }

  id = tx.new_id()
  state.lots.insert(id, lot)
  findings = survey.assess(lot.wafers, lot.limits)
  proof evidence.assessment_is_right(findings, lot, survey, state.readings)
  _ = redraft(edit state, edit tx, id, findings)
  id
}

// Gives the lot a draft of these findings, unless they're what was last released. Returns whether
// that took a new draft.
fn redraft(edit state: State, edit tx: Tx, lot: Str, findings: Findings) -> Bool {
  proved require state.backs(lot, findings)
  claim state.newest_findings(lot) == findings
  claim state.drafts.differs_only_at((old state).drafts, lot)

  if state.released_findings(lot) == findings {
    state.drafts.remove(lot)
    return false
  }

  if state.drafts.get(lot)?.findings == findings { return false }
  state.drafts.put(lot, Draft { id: tx.new_id(), findings, drafted_at: tx.now })
  true
}

// Turns a lot's draft into its next certificate, and returns the revision. The manager names the
// draft, so that one which changed after they read it isn't released unseen.
pub fn release(
  edit state: State,
  lot: Str,
  draft_id: Str,
  note: Remark?,
  released: Signature,
) -> Int {
  claim if succeeds {
    (old state).drafts.row(lot) is some(named)
      and named.id == draft_id
      and state.certificates.row((lot, result))?.findings == named.findings
  }

  claim if (old state).has_numbered_revisions() { state.has_numbered_revisions() }
  claim if (old state).follows_readings() { state.follows_readings() }

  customer = error.found(state.lots.get(lot)).customer
  draft = state.drafts.get(lot) else fail stale_draft()
  if draft.id != draft_id { fail stale_draft() }

  if barring_wafer(state, lot) is some(number) {
    fail error.conflict("wafer {number} doesn't qualify", code: "unqualified_wafers")
  }

  revision = state.latest_revision(lot) + 1
  state.certificates.insert((lot, revision), Certificate {
    customer,
    findings: draft.findings,
    note,
    released,
    reference: state.reference_of(state.lot(lot)),
  })

  state.drafts.remove(lot)
  revision
}

// The first wafer that keeps the lot's draft from being released. An amendment may have wafers that
// don't qualify, since that's how their customer is told.
pub fn barring_wafer(state: State, lot: Str) -> PieceNumber? {
  if state.latest_revision(lot) > 0 { return none }
  (try state.drafts.read(lot, draft => draft.findings.unqualified())).first()
}

fn stale_draft() -> error.Error {
  error.conflict("that isn't the lot's present draft", code: "stale_draft")
}
