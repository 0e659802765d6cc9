# Notes

## Open questions about the spec
- **Is a straight line good enough?** The spec says "from neighboring slices". A wafer's value is
  interpolated linearly between the nearest valid reading on each side, however far away those
  are, and across scrap. There's no segregation model, and no guard band inside a customer's limits.
- **What does a certificate mean between a withdrawal and its amendment?** Only a manager releases
  an amendment, so the old certificate can't be superseded yet, and it can't be called current
  either. The customer sees it as `under_review` at once, and doesn't see the draft.
- **Can an ingot be partly cut?** Its parts have to add up exactly, so all of its cuts are entered
  together, before its readings.
- **Can a lot mix ingots?** Here a lot comes from one ingot, and ships whole.
- **Which properties are measured?** The spec names none. There are four: resistivity, oxygen,
  carbon and carrier lifetime.

## What must always hold
1. An ingot's wafers, test slices, saw losses and scrap add up exactly to its length.
2. No wafer is certified without a valid reading on each side of it, or outside its customer's
   limits.
3. When a reading is corrected or discarded, every certificate that relied on it gets a drafted
   amendment, no other does, and every shipped wafer that no longer qualifies is listed.
4. Nothing reaches a customer until a quality manager has released it, and what's released is the
   draft that they named.
5. A released certificate never changes or disappears, and is clearly marked once it's superseded.
6. Customers see only their own certificates.
7. No wafer is sold twice.
