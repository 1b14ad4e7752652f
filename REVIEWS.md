# Reviews

## 7 January 2027, of edf7bef
Two bugs were found. Both can be seen with the built program, and neither orders too much meat.

The built program was run against stand-in butchers, on:
- 3,000 generated kitchens of four runs each, with partial acceptances, fixed orders, usual.csv, and butchers who
  gave no clear answer. A separate count agreed on the shortages and exit codes, and found no case left to cancel.
- Some 65 odd sheets: encodings, separators, numbers, quotes, extra columns, far dates and files cut short.
- 14 HTTP statuses, stalls, dripped replies, Retry-After, and odd ids and fields.
- A kill during an amendment followed by four runs at once, a journal cut short, and links.
- 31 days with 30 cuts, 1,860 orders and 1,000 lots (8 s), and 200,000 bookings (0.3 s).

Below, it's Thursday the 7th, the menu is `Lomo,500,1`, and there's no stock or usual.csv unless it's said. An A
order is the first butcher's and a B order the second's. Each is open, has cases of 10 kg, and is delivered on and to
be used by the day in its name.

### Bugs
**1. An amendment that was settled stops its butcher again in a later, shorter plan, and an evening runs out.**
A8 has 1 case and A12 has 3. The second butcher has no orders.
1. 20 guests are booked on the 8th and 20 on the 12th. A12 is asked for 1, and every attempt gets a 504. It's printed
   under "Not confirmed", exit 3.
2. The butcher drops A12. It's no longer listed, and a PUT to it gets a 404. He answers everything else. With 40 guests
   on the 8th and a row of 0 on the 12th, A8 goes to 2, nothing is unconfirmed, exit 0.
3. The 8th grows to 80 guests. Run with `--days 2`, or delete the row for the 12th.

A8 should go to 4, with exit 0. NOTES.md stops a butcher only until a run "sees that the order has changed or gone",
which run 2 did. The program never asked for A8, and printed "Amendments: none" and "lacks 20 kg of 40 kg", with exit 1
and no reason. A fourth run whose plan reached the 12th did raise A8.

The same happens if the butcher applies A12's amendment but every PUT to A12 gets a 504. Run 2 prints A12 as confirmed
at 1 case and exits with 0, and README.md calls that settled. Run 3 still doesn't ask for A8.

**2. A valid sheet with semicolons is refused if another column's heading has several commas.** This is stock.csv:

    cut;kg;use_by;Notas (lote, proveedor, cámara, estante, etc.)
    Lomo;12,5;8/1/2027;

It should be read, since README.md allows other columns, semicolons and decimal commas. The program exited with 2 and
"cut: there's no column with this name". It did so with no rows too, but read the sheet when the weight was `12`, so
it can work one day and not the next. This reservations.csv was refused likewise:

    date;guests;Apellido, nombre, tel, mesa
    8/1/2027;60;Pérez, Ana, 4555, 3

### For the owner to decide
README.md or NOTES.md names each of these but the last. Each was tried, and can hurt.
1. **An unanswered increase still costs an evening that the other butcher could supply** (question 1 in NOTES.md). With
   60 guests on the 8th, A8 at 1 and B8 at none, the first butcher hung up when asked for 3. B8 wasn't asked, in that run
   or the next, and Friday lacked 20 kg. The ticket's words would have B8 asked, but the increase could then come twice.
2. **A butcher who stalls can use up the other's cutoff.** Each cut costs 32 s, and so does each withdrawal in every
   later run, before anything else is done. With five cuts in doubt, a run took 162 s. It missed the second butcher's
   cutoff, which was two minutes off, and each cut lacked 30 kg.
3. **A doubt after the plan's end stops a butcher without a word** (question 2 in NOTES.md). With A12 unconfirmed and
   `--days 2`, A8 was printed as open but wasn't asked, and Friday lacked 20 kg, with exit 1.
4. **One butcher's list failing stops everything.** With a 500 for the second's list, the first wasn't asked for the
   2 cases that Friday lacked, and there was no report.
5. **Meat that's needed can be canceled with no warning.**
   - Without usual.csv, a lone booking on the 12th canceled all of A8 and A9.
   - A count saved after today's delivery had its 30 kg counted twice, and Friday's 3 needed cases were canceled.
   - With usual.csv, `--days 14` raised an order that keeps to 22 cases for a party, and `--days 2` lowered it to 8.
   - With one server as both butchers, under two host names, A8 was canceled and still printed as confirmed at 3 cases.
   - After swapping the butchers during a doubt, the withdrawal cut the other's order with that id from 4 cases to 1.
6. **A cut that's spelled a little differently is bought twice.** "Bife  de chorizo", with two spaces, was printed as
   not on the menu, and its 3 cases were ordered again from the other butcher, with exit 0.
7. **Some damaged sheets still read as valid ones, and lower orders.** A reservations.csv cut short in `60` gave 6 guests.
   `Lomo,500,0,5`, under a header with a fourth column for notes, gave 0 portions and canceled all the Lomo. The report
   doesn't show the portions, or the guests without usual.csv, so neither is easy to notice.
