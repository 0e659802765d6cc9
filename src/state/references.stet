// Which reference a lot, a draft and a certificate show. A lot's can be corrected through its
// order, and a certificate's can't.
part of state

// An order's lots take their reference from it when they're read, so they can't fall out of step.
pub fn State.reference_of(self, lot: Lot) -> Name {
  claim @is_reference_of(lot, result)

  if lot.order is some(id) { @order(id).reference } else { lot.first_reference }
}

// An order's lot shows the order's present reference, and one that was made by hand shows its own.
pub spec fn State.is_reference_of(self, lot: Lot, shown: Text) -> Bool {
  match lot.order {
    some(id) => @orders.row(id) is some(order) and shown == order.reference
    none => shown == lot.first_reference
  }
}

// The reference that one of the lot's certificates was issued under.
pub fn State.reference_on(self, lot: Str, issued: Certificate) -> Name {
  claim @issued_under(lot, issued) == result

  issued.reference else @lot(lot).first_reference
}

// This reads only fields that never change, so no correction reaches it.
pub spec fn State.issued_under(self, lot: Str, issued: Certificate) -> Name? {
  issued.reference else @lots.row(lot)?.first_reference
}

// How a revision with these findings and this reference differs from the one just before it.
pub fn State.changes_in(
  self,
  lot: Str,
  revision: Int,
  findings: Findings,
  reference: Str,
) -> Changes? {
  claim @has_changes(lot, revision, reference, result)

  previous = try @certificates.get((lot, revision - 1))
  changes_between(previous.findings, @reference_on(lot, previous), findings, reference)
}

// Only a revision that follows another has changes, and they tell of a new reference.
pub spec fn State.has_changes(
  self,
  lot: Str,
  revision: Int,
  reference: Str,
  changes: Changes?,
) -> Bool {
  previous = @certificates.row((lot, revision - 1)) else return changes is none
  changes is some(given)
    and @issued_under(lot, previous) is some(earlier)
    and given.tells_of(earlier, reference)
}
