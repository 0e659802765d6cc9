// Reading certificates. This is all that a customer can do, apart from managing their account.
part privacy

import error
import format { Flat }
import json { Json }
import server/http { Request, SignedIn }
import server/verbs { Verbs }
import ../access
import ../certificate { Certificate, Changes, Status }
import ../findings { Findings, Limits }
import ../layout { PieceNumber }
import ../role
import ../signature { Signature }
import ../state { State, database }
import ./paging { Page, PageQuery, page_of }

pub fn add_routes(edit router: http.Router<Text>) {
  router.read("GET /certificates", list)
  router.read("GET /certificates/:lot/:revision", show)
}

data Summary is Json {
  lot: Text,
  revision: Int,
  status: Status,
  notice: Text,
  superseded_by: Int?,
  customer_name: Text,
  reference: Text,
  released: Signature,
  unqualified_wafers: List<PieceNumber>,
}

fn summarize(state: State, lot: Str, revision: Int, issued: Certificate) -> Summary {
  claim result.lot == lot and result.revision == revision
  claim (result.status is :superseded) == (revision < state.latest_revision(lot))
  claim if result.status is not :superseded {
    (result.status is :void) == (state.lots.row(lot)?.stage == :canceled)
  }

  claim if result.status is :current | :under_review {
    (result.status is :current) == (state.drafts.row(lot) is none)
  }

  claim result.notice == result.status.notice
  claim (result.superseded_by is not none) == (result.status is :superseded)
  claim state.customers.row(issued.customer)?.name == result.customer_name
  claim state.issued_under(lot, issued) == result.reference

  // Whichever revision someone holds, it's either the newest that's stored or names the newest.
  claim if state.has_numbered_revisions() and state.certificates.row((lot, revision)) is not none {
    is_newest(state, lot, result.superseded_by else revision)
      and (result.status is :superseded) == not is_newest(state, lot, revision)
  }

  // Nobody is told to rely on a certificate that the valid readings no longer give.
  claim if state.has_numbered_revisions()
      and state.follows_readings()
      and state.certificates.row((lot, revision)) == issued
      and result.status is :current {
    state.backs(lot, issued.findings)
  }

  claim every wafer in issued.findings.wafers {
    wafer.qualifies or result.unqualified_wafers.has(wafer.number)
  }

  status = state.status_of(lot, revision)
  customer = state.customers.get(issued.customer) else panic("a customer is never removed")
  Summary {
    lot,
    revision,
    status,
    notice: status.notice,
    superseded_by: if status is :superseded { state.latest_revision(lot) } else { none },
    customer_name: customer.name,
    reference: state.reference_on(lot, issued),
    released: issued.released,
    unqualified_wafers: issued.findings.unqualified(),
  }
}

spec fn is_newest(state: State, lot: Str, revision: Int) -> Bool {
  state.certificates.row((lot, revision)) is not none and every later: Int {
    later <= revision or state.certificates.row((lot, later)) is none
  }
}

fn list(caller: SignedIn<Text>, request: Request, query: PageQuery) -> Page<Summary> {
  database.read(request, state => page_for(state, caller, query))
}

fn page_for(state: State, caller: SignedIn<Text>, query: PageQuery) -> Page<Summary> {
  claim if succeeds and caller.role < role.technician_rank {
    every item in result.items {
      state.certificates.row((item.lot, item.revision)) is some(issued)
        and state.contacts.row(caller.id) == issued.customer
    }
  }

  claim if succeeds {
    every item in result.items {
      state.certificates.row((item.lot, item.revision)) is not none
        and item.status == state.status_of(item.lot, item.revision)
    }
  }

  viewer = access.viewer_for(state, caller)
  page = match viewer.customer {
    some(id) => state.certificates
      .all_with_key(it => it.customer, id)
      .reversed()
      .page(query.from, query.limit, (key, row) => summary_for(viewer, state, key, row))
    none => state.certificates.all()
      .reversed()
      .page(query.from, query.limit, (key, row) => summary_for(viewer, state, key, row))
  }

  page_of(page)
}

fn summary_for(
  viewer: access.Viewer,
  state: State,
  key: (Text, Int),
  row: Certificate,
) -> Summary? {
  claim (result is not none) == viewer.may_see(row)
  claim if result is some(item) { item == summarize(state, key.0, key.1, row) }

  // This follows from those, and is here only because the proof of `page_for` needs it spelled out.
  claim if result is some(item) {
    item.lot == key.0 and item.revision == key.1 and item.status == state.status_of(key.0, key.1)
  }

  if viewer.may_see(row) { summarize(state, key.0, key.1, row) } else { none }
}

data CertificateView is Json {
  summary: Flat<Summary>,
  note: Text?,
  changes: Changes?,
  limits: Limits,
  findings: Flat<Findings>,
}

fn show(caller: SignedIn<Text>, request: Request, lot: Str, revision: Int) -> CertificateView {
  database.read(request, state => view_for(state, caller, lot, revision))
}

// privacy.stet covers this, so put any new logic here and not in the handler.
fn view_for(state: State, caller: SignedIn<Text>, lot: Str, revision: Int) -> CertificateView {
  // It shows the revision that was asked for, as it was released, under that revision's status.
  claim if succeeds {
    state.certificates.row((lot, revision)) is some(stored)
      and result.findings.value == stored.findings
      and result.summary.value == summarize(state, lot, revision, stored)
      and state.lots.row(lot)?.limits == result.limits
  }

  claim if succeeds {
    state.has_changes(lot, revision, result.summary.value.reference, result.changes)
  }

  issued = access.find_certificate(state, caller, lot, revision)
  CertificateView {
    summary: Flat(summarize(state, lot, revision, issued)),
    note: issued.note,
    changes: state.changes_in(lot, revision, issued.findings, state.reference_on(lot, issued)),
    limits: state.lot(lot).limits,
    findings: Flat(issued.findings),
  }
}
