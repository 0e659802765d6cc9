// Reviewing drafts, and releasing them as certificates.
import error
import format { Flat }
import json { Json }
import server/http { Created, Reply, Request, Response }
import server/verbs { Verbs }
import ../access { Manager, Technician }
import ../certificate { Changes }
import ../drafting
import ../findings { Findings }
import ../layout { PieceNumber }
import ../signature { Signature, sign }
import ../state { Draft, State, database }
import ../words { Remark }
import ./paging { Page, PageQuery, page_of }
import ./room

pub fn add_routes(edit router: http.Router<Text>) {
  router.read("GET /drafts", list)
  router.read("GET /lots/:id/draft", show)
  router.write("POST /lots/:id/release", release)

  // This may release many of the largest lots, which mustn't fail on a slow machine.
  router.with(http.Options { cpu: 20s }, group => {
    group.write("POST /orders/:id/release", release_together)
  })
}

data DraftSummary is Json {
  id: Text,
  lot: Text,
  revision: Int,
  reference: Text,
  drafted_at: Moment,
  unqualified_wafers: List<PieceNumber>,
  changes: Changes?,
}

fn summarize(state: State, lot: Str, draft: Draft) -> DraftSummary {
  // `table_rules.for_certificates` has a release use this same reference.
  claim state.lots.row(lot) is some(row) and state.is_reference_of(row, result.reference)
  claim state.has_changes(lot, state.latest_revision(lot) + 1, result.reference, result.changes)

  revision = state.latest_revision(lot) + 1
  reference = state.reference_of(state.lot(lot))
  DraftSummary {
    id: draft.id,
    lot,
    revision,
    reference,
    drafted_at: draft.drafted_at,
    unqualified_wafers: draft.findings.unqualified(),
    changes: state.changes_in(lot, revision, draft.findings, reference),
  }
}

fn list(_: Technician, request: Request, query: PageQuery) -> Page<DraftSummary> {
  database.read(request, state => {
    rows = state.drafts.all()
    page_of(rows.page(query.from, query.limit, (lot, draft) => summarize(state, lot, draft)))
  })
}

data DraftView is Json { summary: Flat<DraftSummary>, findings: Flat<Findings> }

fn show(_: Technician, request: Request, id: Str) -> DraftView {
  database.read(request, state => {
    draft = error.found(state.drafts.get(id))
    DraftView { summary: Flat(summarize(state, id, draft)), findings: Flat(draft.findings) }
  })
}

// The customer sees the note.
data Release is Json { draft: Text, note: Remark? }
data Released is Json { lot: Text, revision: Int }

fn release(manager: Manager, request: Request, id: Str, form: Release) -> Response {
  database.write(request, manager.caller, (state, tx) => {
    revision = drafting.release(edit state, id, form.draft, form.note, sign(tx))
    Created(Released { lot: id, revision }).respond()
  })
}

type DraftIds = List<Text>
  where 1 <= it.size <= 200 and Set.of(it).size == it.size, "must be 1 to 200 different ids"

data ReleaseTogether is Json { drafts: DraftIds, note: Remark? }
data ReleasedTogether is Json { released: List<Released> }

fn release_together(
  manager: Manager,
  request: Request,
  id: Str,
  form: ReleaseTogether,
) -> Response {
  room.as_large_write(() => database.write(request, manager.caller, (state, tx) => {
    if not state.orders.has(id) { fail error.not_found() }
    lots = find_lots(state, id, form.drafts)
    if lots.find_where(lot => drafting.barring_wafer(state, lot) is not none) is some(at) {
      fail error.conflict(
        "draft {at + 1} in the list has a wafer that doesn't qualify",
        code: "unqualified_wafers",
      )
    }

    released = release_each(edit state, lots, form, sign(tx))
    Created(ReleasedTogether { released }).respond()
  }))
}

fn release_each(
  edit state: State,
  lots: [Text],
  form: ReleaseTogether,
  signed: Signature,
) -> List<Released> {
  claim if succeeds { state.only_releases_since(old state) }

  var released = List<Released>()
  for at, lot in lots {
    invariant state.only_releases_since(old state)
    invariant if (old state).has_numbered_revisions() { state.has_numbered_revisions() }
    invariant if (old state).follows_readings() { state.follows_readings() }

    revision = drafting.release(edit state, lot, form.drafts[at], form.note, signed)
    released.push(Released { lot, revision })
  }

  released
}

// The order's lot that each of these is the present draft of.
fn find_lots(state: State, order: Str, drafts: [Text]) -> List<Text> {
  var by_draft = Map<Text, Text>(), found = List<Text>()
  for lot in state.lots_for(order) {
    if state.drafts.read(lot, draft => copy draft.id) is some(id) { by_draft[id] = lot }
  }

  for at, id in drafts {
    lot = by_draft.get(id) else fail error.conflict(
      "draft {at + 1} in the list isn't the present draft of any of this order's lots",
      code: "stale_draft",
    )
    found.push(lot)
  }

  found
}
