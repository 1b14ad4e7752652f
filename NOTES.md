# Notes

## Open questions
SPEC.md is a short brief, so these were decided without the owner.

- **What do the butchers' servers look like?** The brief gives no API. The command assumes that both
  list their orders, and take an order's new total together with the version that it replaces. A
  butcher who only takes "add two cases" would need an adapter that can recognize a repeat.
- **When is the stock counted?** It's taken to be what was there this morning, before today's
  deliveries and tonight's service. The command can't tell that a count is out of date.
- **Should an order be lowered if its meat keeps beyond the days that are planned?** It isn't, since
  guests who haven't booked yet may eat it. So a cut that keeps for weeks is only lowered by a plan
  that looks as far ahead.
- **Should there be a margin for walk-ins?** None is added. The manager can book them as a row.

## Rules that must always hold
1. Orders are always in whole cases.
2. A retried increase is never added twice, whether by one butcher or by both.
3. Meat is never counted toward a day after its use-by date, or before it arrives.
4. An order past its cutoff is never changed, and counts as it stands.
5. When one butcher accepts only part of an increase, the other is asked for the rest, and no more.
6. Lowering an order never leaves an evening shorter of meat.
7. A delivery is printed as confirmed only as the butcher gave it, and no shortage is hidden.
