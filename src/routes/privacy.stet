// Proves that asking for a certificate tells a customer nothing about anyone else's. None of this
// runs.
part of certificates

// The two states may differ in every other customer, and in their lots, certificates, drafts and
// recalls. The caller gets the same certificate from both, or the same refusal.
pub fn reply_ignores_other_customers(
  one: State,
  other: State,
  caller: SignedIn<Text>,
  customer: Text,
  lot: Str,
  revision: Int,
) -> ProofOnly<Bool> fails nothing {
  proved require caller.role == role.Role.customer.rank
  proved require one.contacts.row(caller.id) == customer
    and other.contacts.row(caller.id) == customer
  proved require one.issues_to_buyers() and other.issues_to_buyers()
  proved require agree_on(customer, one, other)
  claim result

  first = outcome(one, caller, lot, revision)
  second = outcome(other, caller, lot, revision)
  proof_only(identical(first, second))
}

spec fn agree_on(customer: Text, one: State, other: State) -> Bool {
  identical(one.customers.row(customer), other.customers.row(customer)) and every lot: Text {
    if one.lots.row(lot)?.customer == customer or other.lots.row(lot)?.customer == customer {
      agree_on_lot(lot, one, other)
    }
  }
}

// A draft's contents are left out, since a customer may only learn that there is one.
spec fn agree_on_lot(lot: Text, one: State, other: State) -> Bool {
  identical(one.lots.row(lot), other.lots.row(lot))
    and (one.drafts.row(lot) is none) == (other.drafts.row(lot) is none)
    and one.certificates.count_in(:under(lot)) == other.certificates.count_in(:under(lot))
    and every revision: Int {
      identical(one.certificates.row((lot, revision)), other.certificates.row((lot, revision)))
    }
}

type Outcome = shown(CertificateView) | refused(error.Error)

fn outcome(state: State, caller: SignedIn<Text>, lot: Str, revision: Int) -> Outcome fails nothing {
  :shown(view_for(state, caller, lot, revision) catch refusal { return :refused(refusal) })
}
