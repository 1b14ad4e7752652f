# Notes

## Open questions
1. What does an order count as if its amendment may have had an effect, and then got a 404? The amendment
   isn't confirmed, which would make that the smaller of its totals, but rule 15 makes it none. So it
   counts as none. If that was an increase, the evening is reported as short until the next run.
2. Can a butcher move a delivery to another day without raising its version? README.md asks that he
   doesn't. If he moves it past the plan, it looks gone, and by rule 16 its amendment is settled for good,
   though it could still be applied.

## Rules that must always hold
1. Orders are always in whole cases.
2. A retried increase is never added twice, whether by one butcher or by both.
3. Meat is never counted toward a day after its use-by date, or before it arrives.
4. An order past its cutoff is never changed, and counts as it stands.
5. When one butcher accepts only part of an increase, the other is asked for the rest, and no more.
6. Lowering an order never leaves an evening shorter of meat. With usual.csv, that's an evening of the
   plan or of the seven after it.
7. A delivery is printed as confirmed only as the butcher gave it, and no shortage is hidden.
8. No order is changed on a count that was saved before today.
9. A booking after the days asked for never changes an order, except that with usual.csv, one on the
   seven evenings after them can hold a decrease back.
10. An order for a cut on the menu is counted toward it exactly once, whatever its case or accents.
11. With usual.csv, an evening is never planned for fewer guests than usually come, or than have booked
    plus its walk-ins.
12. No order is raised for an evening after the plan.
13. A butcher is asked nothing new about a cut while one of his amendments to it isn't confirmed.
14. An evening is never reported as covered by cases that aren't confirmed.
15. No evening is reported as covered by an order that its butcher has said is gone, and no other order is
    lowered on the strength of it.
16. Once a run has seen an amendment settled, it stays settled, however many days a later run plans.
17. Once a butcher's failed and unconfirmed amendments and withdrawals have taken a minute in all, he's
    sent no more in that run. For rule 5, an amendment that's kept back was asked for and declined.
18. An amendment that stops a butcher is always in the report.

## Other rules
- An evening's portions are rounded up. The meat that expires first is served first, and a portion
  may come from two lots.
- A sheet's separator is whichever of a comma, a semicolon, a tab or a bar reads it. If none does, its
  mistake is reported under the one that finds the most of its columns in the header.
- A stock.csv whose time is in the future is taken as today's count.
- Stock of a cut that isn't on the menu is refused. An order for one is printed and left alone, so
  meat that a butcher lists under other letters, such as "Vasío", is ordered again from the other.
- A reply has to spell its cut just as that butcher's list did. Otherwise it's no clear answer.
- Without usual.csv, no margin is added for walk-ins. The manager can book them as a row.
- A row of usual.csv may have more walk-ins than guests. The evening then expects at least its walk-ins.
- A usual.csv that's a link to nothing is there but can't be read, so it's refused.
- A row may have up to 100,000 guests, 10,000 g a portion, 100 portions a guest or 1,000,000 kg.
- An order is fixed from the very moment of its cutoff. Only orders that the butchers list are
  amended, and no new one is placed.
- Cuts go in the menu's order, and not by the nearest cutoff. Withdrawals go before them, oldest first.
- A butcher who has used up his minute is still asked for his list, and it can still settle a doubt.
- The freshest delivery that can serve an evening is raised, and the first butcher's in a tie. Once a
  butcher has fallen short on a cut, the other's deliveries come first for the rest of the run.
- A cut's decreases wait for its increases. The earliest delivery is lowered first, and the second
  butcher's in a tie. An order can go down to no cases, and is then left out of the deliveries.
- Without usual.csv, meat that keeps beyond the plan isn't canceled, since guests who haven't booked
  yet may eat it. So a cut that keeps for weeks is only lowered by a plan that looks as far ahead.
- With usual.csv, any case is canceled that neither the plan's evenings nor the seven after them need.
  A delivery that a reply moves past the plan's end isn't counted toward those seven, or lowered.
- The butchers' URLs are refused if they have the same host, port and path, whatever the host's case.
  Otherwise the settings are trusted. One server under two names counts as two butchers, so its orders
  are counted twice and may be canceled. If the two are swapped while an amendment isn't confirmed, its
  withdrawal goes to the wrong one, and may change an order there with the same id.
- If either butcher's list can't be fetched, no order is raised or lowered, and there's no report.
- A call is tried up to three times, within a minute, or a little more for a list, even if the butcher
  asks for a longer wait. An amendment that clearly failed counts as declined.
- An amendment with no clear answer is printed as not confirmed, and its order counts as the smaller
  of its two totals, or as none if the last attempt got a 404. That butcher's orders of the cut aren't
  amended further until a later run has withdrawn the amendment, sees that the order has changed or gone,
  or comes a minute or more after its cutoff. A withdrawal that's turned away settles nothing.
- Meanwhile the other butcher's orders of the cut are amended as if the silent one's were past their
  cutoffs. Only in working out an increase does an unconfirmed increase count as granted.
- A run whose plan ends before an unconfirmed delivery can't see whether that order has changed. Unless
  it withdraws the amendment, it keeps the doubt, and prints the order as it was when it was amended.
- A doubt about a delivery before today is printed in the same way, and its row ends with "before the plan".
- An order that gets a 404 for an increase has fallen short, but not one that gets it for a decrease. An
  order that was lowered before the 404 can be raised again, unless it has already fallen short.
- A reply replaces the whole order, so its delivery day, use-by date and case weight count too.
- An order isn't raised again in a run once an increase got any answer but just what was asked for,
  even if that's only because someone had changed the order since it was listed. Nor is it lowered
  again after such a decrease.
- Runs on the same folder take turns, and each plans from the sheets as they are when its turn begins.
- A run that's under way at midnight finishes, so it can amend an order just after midnight on the count
  that it began with. "Today" is the day on which its turn began, and its plan still takes that evening's
  meat from the count, so nothing is counted twice.
