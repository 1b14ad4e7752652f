# Notes

## Rules that must always hold
1. Orders are always in whole cases.
2. A retried increase is never added twice, whether by one butcher or by both.
3. Meat is never counted toward a day after its use-by date, or before it arrives.
4. An order past its cutoff is never changed, and counts as it stands.
5. When one butcher accepts only part of an increase, the other is asked for the rest, and no more. An
   amendment that's kept back counts as asked for and declined.
6. Lowering an order never leaves an evening shorter of meat. With usual.csv, that's an evening of the
   plan or of the seven after it.
7. Only what a butcher has confirmed is relied on. A delivery is printed as confirmed only as he gave it, and
   no shortage is hidden. Cases that aren't confirmed, or whose order he has said is gone, never cover an
   evening, and no other order is lowered on the strength of them.
8. No order is changed on a count that was saved before today.
9. No order is raised for an evening after the plan. A booking after the days asked for changes no order,
   except that with usual.csv, one on the seven evenings after them can hold a decrease back.
10. An order for a cut on the menu is counted toward it exactly once, whatever its case or accents.
11. With usual.csv, an evening is never planned for fewer guests than usually come, or than have booked
    plus its walk-ins.
12. While an amendment isn't confirmed, it's in the report, and its butcher is asked nothing new about that
    cut. Once a run has seen it settled, it stays settled, however many days a later run plans.
13. Once a butcher's failed and unconfirmed amendments and withdrawals have taken a minute in all, he's
    sent no more in that run.

## Other rules
These are the rules that neither SPEC.md nor README.md gives.

### The sheets and the settings
- A sheet's separator is whichever of a comma, a semicolon, a tab or a bar reads it. If none does, its
  mistake is reported under the one that finds the most of its columns in the header.
- A run names one mistake. It checks the day of the count, and then reservations.csv, usual.csv, menu.csv
  and the rows of stock.csv.
- A row may have up to 100,000 guests, 10,000 g a portion, 100 portions a guest or 1,000,000 kg.
- Stock of a cut that isn't on the menu is refused.
- A stock.csv whose time is in the future is taken as today's count.
- A usual.csv that's a link to nothing is there but can't be read, so it's refused.
- Runs on the same folder take turns, and each plans from the sheets as they are when its turn begins.
  That's also the moment that decides which day is today, so a run that passes midnight still takes that
  evening's meat from the count.
- The butchers' URLs are refused if they have the same host, port and path, whatever the host's case.
  Otherwise the settings are trusted. One server under two names counts as two butchers, so its orders
  are counted twice and may be canceled.

### What's asked for
- An evening's portions are rounded up. The meat that expires first is served first, and a portion
  may come from two lots.
- An order is fixed from the very moment of its cutoff. Only orders that the butchers list are
  amended, and no new one is placed.
- Withdrawals go first, beginning with the oldest. The cuts follow in the menu's order. A cut's increases
  go by the nearest cutoff, and its decreases wait for them. The report lists them by their deliveries.
- The freshest delivery that can serve an evening is raised, and the first butcher's in a tie. Once a
  butcher has fallen short on a cut, the other's deliveries come first for the rest of the run.
- The earliest delivery is lowered first, and the second butcher's in a tie. An order can go down to no
  cases, and is then left out of the deliveries.
- Without usual.csv, meat that keeps beyond the plan isn't canceled, since guests who haven't booked
  yet may eat it. So a cut that keeps for weeks is only lowered by a plan that looks as far ahead.

### The butchers' answers
- A call is tried up to three times, within a minute, or a little more for a list, even if the butcher
  asks for a longer wait. An amendment that clearly failed counts as declined.
- A reply has to spell its cut just as that butcher's list did. Otherwise it's no clear answer.
- A reply replaces the whole order, so its delivery day, use-by date and case weight count too. With
  usual.csv, a delivery that it moves past the plan's end isn't counted toward the seven evenings after
  it, or lowered.
- An order has fallen short once an increase gets any answer but just what was asked for, even a 404. It
  isn't raised again in that run. Likewise, an order isn't lowered again after such an answer to a
  decrease, but it hasn't fallen short.
- A withdrawal that's turned away settles nothing.
- A butcher who has used up his minute is still asked for his list, and it can still settle a doubt.
- A doubt about a delivery outside the plan is printed with its order as it was when it was amended. If the
  delivery was before today, its row ends with "before the plan".
