// Who may do what. A staff route's first parameter is one of the callers below.
import error
import server/http
import server/saved_state { Tx }
import server/verbs
import ./certificate { Certificate }
import ./role
import ./state { State }

pub type Technician = verbs.HasRole<Text, role.technician_rank>
pub type Manager = verbs.HasRole<Text, role.manager_rank>
pub type Admin = http.Staff<Text>

// An invitation rests on its admin's word, so it's good only while they're still an admin.
pub fn check_inviter(state: State, tx: Tx, invitee: Str) {
  if state.inviters.get(invitee) is some(id)
      and tx.members.get(id) is some(inviter)
      and inviter.role >= role.admin_rank {
    return
  }

  fail error.new(403, "ask an admin for a new invitation", code: "bad_code")
}

// Someone who is reading certificates. `customer` is none for the grower's own staff.
pub check Viewer { pub readonly customer: Text? }

pub fn viewer_for(state: State, caller: http.SignedIn<Text>) -> Viewer {
  claim if succeeds and caller.role < role.technician_rank {
    result.customer is some(id) and state.contacts.row(caller.id) == id
  }

  if caller.role >= role.technician_rank { return Viewer { customer: none } }

  // The account may have been removed since this request signed in.
  id = state.contacts.get(caller.id) else fail error.forbidden()
  Viewer { customer: id }
}

pub fn Viewer.may_see(self, issued: Certificate) -> Bool {
  claim if @customer is some(id) { result == (issued.customer == id) }

  @customer is none or @customer == issued.customer
}

// Another customer's certificate gets 404, as if it didn't exist.
pub fn find_certificate(
  state: State,
  caller: http.SignedIn<Text>,
  lot: Str,
  revision: Int,
) -> Certificate {
  claim if succeeds and caller.role < role.technician_rank {
    state.contacts.row(caller.id) == result.customer
  }

  viewer = viewer_for(state, caller)
  match state.certificates.get((lot, revision)) {
    some(issued) if viewer.may_see(issued) => issued
    else => fail error.not_found()
  }
}
