// Reviewing drafts, and releasing them as certificates.
import error
import format { Flat }
import json { Json }
import server/http { Created, Reply, Request, Response }
import server/verbs { Verbs }
import ../access { Manager, Technician }
import ../certificate { Changes, changes_between }
import ../drafting
import ../findings { Findings }
import ../layout { PieceNumber }
import ../signature { sign }
import ../state { Draft, State, database }
import ../words { Remark }
import ./paging { Page, PageQuery, page_of }

pub fn add_routes(edit router: http.Router<Text>) {
  router.read("GET /drafts", list)
  router.read("GET /lots/:id/draft", show)
  router.write("POST /lots/:id/release", release)
}

data DraftSummary is Json {
  id: Text,
  lot: Text,
  revision: Int,
  drafted_at: Moment,
  unqualified_wafers: List<PieceNumber>,
  changes: Changes?,
}

fn summarize(state: State, lot: Str, draft: Draft) -> DraftSummary {
  DraftSummary {
    id: draft.id,
    lot,
    revision: state.latest_revision(lot) + 1,
    drafted_at: draft.drafted_at,
    unqualified_wafers: draft.findings.unqualified(),
    changes: state.released_findings(lot).map(earlier => changes_between(earlier, draft.findings)),
  }
}

fn list(_: Technician, request: Request, query: PageQuery) -> Page<DraftSummary> {
  database.read(request, state => {
    rows = state.drafts.all()
    page_of(rows.page(query.from, query.limit, (lot, draft) => summarize(state, lot, draft)))
  })
}

data DraftView is Json { summary: Flat<DraftSummary>, findings: Flat<Findings> }

fn show(_: Technician, request: Request, id: Str) -> DraftView {
  database.read(request, state => {
    draft = error.found(state.drafts.get(id))
    DraftView { summary: Flat(summarize(state, id, draft)), findings: Flat(draft.findings) }
  })
}

// The customer sees the note.
data Release is Json { draft: Text, note: Remark? }
data Released is Json { lot: Text, revision: Int }

fn release(manager: Manager, request: Request, id: Str, form: Release) -> Response {
  database.write(request, manager.caller, (state, tx) => {
    revision = drafting.release(edit state, id, form.draft, form.note, sign(tx))
    Created(Released { lot: id, revision }).respond()
  })
}
