# Reviews

## 7 January 2027, of edf7bef
Two bugs were found. Both can be seen with the built program, and neither orders too much meat.

The built program was run against stand-in butchers, on:
- 3,000 generated kitchens of four runs each, with partial acceptances, fixed orders, usual.csv, and butchers who
  gave no clear answer. A separate count agreed on the shortages and exit codes, and found no case left to cancel.
- Some 65 odd sheets: encodings, separators, numbers, quotes, extra columns, far dates and files cut short.
- 14 HTTP statuses, stalls, dripped replies, Retry-After, and odd ids and fields.
- A kill during an amendment followed by four runs at once, a journal cut short, and links.
- 31 days with 30 cuts, 1,860 orders and 1,000 lots (8 s), and 200,000 bookings (0.3 s).

Below, it's Thursday the 7th, the menu is `Lomo,500,1`, and there's no stock or usual.csv unless it's said. An A
order is the first butcher's and a B order the second's. Each is open, has cases of 10 kg, and is delivered on and to
be used by the day in its name.

### Bugs
**1. An amendment that was settled stops its butcher again in a later, shorter plan, and an evening runs out.**
A8 has 1 case and A12 has 3. The second butcher has no orders.
1. 20 guests are booked on the 8th and 20 on the 12th. A12 is asked for 1, and every attempt gets a 504. It's printed
   under "Not confirmed", exit 3.
2. The butcher drops A12. It's no longer listed, and a PUT to it gets a 404. He answers everything else. With 40 guests
   on the 8th and a row of 0 on the 12th, A8 goes to 2, nothing is unconfirmed, exit 0.
3. The 8th grows to 80 guests. Run with `--days 2`, or delete the row for the 12th.

A8 should go to 4, with exit 0. NOTES.md stops a butcher only until a run "sees that the order has changed or gone",
which run 2 did. The program never asked for A8, and printed "Amendments: none" and "lacks 20 kg of 40 kg", with exit 1
and no reason. A fourth run whose plan reached the 12th did raise A8.

The same happens if the butcher applies A12's amendment but every PUT to A12 gets a 504. Run 2 prints A12 as confirmed
at 1 case and exits with 0, and README.md calls that settled. Run 3 still doesn't ask for A8.

**2. A valid sheet with semicolons is refused if another column's heading has several commas.** This is stock.csv:

    cut;kg;use_by;Notas (lote, proveedor, cámara, estante, etc.)
    Lomo;12,5;8/1/2027;

It should be read, since README.md allows other columns, semicolons and decimal commas. The program exited with 2 and
"cut: there's no column with this name". It did so with no rows too, but read the sheet when the weight was `12`, so
it can work one day and not the next. This reservations.csv was refused likewise:

    date;guests;Apellido, nombre, tel, mesa
    8/1/2027;60;Pérez, Ana, 4555, 3

### For the owner to decide
README.md or NOTES.md names each of these but the last. Each was tried, and can hurt.
1. **An unanswered increase still costs an evening that the other butcher could supply** (question 1 in NOTES.md). With
   60 guests on the 8th, A8 at 1 and B8 at none, the first butcher hung up when asked for 3. B8 wasn't asked, in that run
   or the next, and Friday lacked 20 kg. The ticket's words would have B8 asked, but the increase could then come twice.
2. **A butcher who stalls can use up the other's cutoff.** Each cut costs 32 s, and so does each withdrawal in every
   later run, before anything else is done. With five cuts in doubt, a run took 162 s. It missed the second butcher's
   cutoff, which was two minutes off, and each cut lacked 30 kg.
3. **A doubt after the plan's end stops a butcher without a word** (question 2 in NOTES.md). With A12 unconfirmed and
   `--days 2`, A8 was printed as open but wasn't asked, and Friday lacked 20 kg, with exit 1.
4. **One butcher's list failing stops everything.** With a 500 for the second's list, the first wasn't asked for the
   2 cases that Friday lacked, and there was no report.
5. **Meat that's needed can be canceled with no warning.**
   - Without usual.csv, a lone booking on the 12th canceled all of A8 and A9.
   - A count saved after today's delivery had its 30 kg counted twice, and Friday's 3 needed cases were canceled.
   - With usual.csv, `--days 14` raised an order that keeps to 22 cases for a party, and `--days 2` lowered it to 8.
   - With one server as both butchers, under two host names, A8 was canceled and still printed as confirmed at 3 cases.
   - After swapping the butchers during a doubt, the withdrawal cut the other's order with that id from 4 cases to 1.
6. **A cut that's spelled a little differently is bought twice.** "Bife  de chorizo", with two spaces, was printed as
   not on the menu, and its 3 cases were ordered again from the other butcher, with exit 0.
7. **Some damaged sheets still read as valid ones, and lower orders.** A reservations.csv cut short in `60` gave 6 guests.
   `Lomo,500,0,5`, under a header with a fourth column for notes, gave 0 portions and canceled all the Lomo. The report
   doesn't show the portions, or the guests without usual.csv, so neither is easy to notice.

## 7 January 2027, a second review, of 76de345
One small bug was found, and none in the ordering. The code hasn't changed since the review above, so its two bugs are
still there. The examples here are set up as they are in that review.

The built program was run against stand-in butchers, on what that review doesn't list:
- 6,000 generated kitchens, checked against a maximum flow. The guests were fed as well as the butchers' limits allowed,
  and a second run changed nothing. In a quarter of them, replies moved the dates, changed the case weight, or gave more
  or fewer cases than were asked for. Those runs all ended, with the right total shortfall.
- 108 mixes of answers to one amendment's three attempts, such as a lost reply and then a 429. Nothing was added twice.
- Cutoffs 1.5 s away, and runs 20 s and 65 s after one. No attempt came late, and the doubt ended when it should.
- HTTPS, kept and closed connections, gzip, URLs with paths and queries, and far dates in the journal.
- Interrupts during an amendment, a sheet changed while a run waited for its turn, odd folders and a full disk.
- Some 70 more sheets, with notes of several lines, blank rows, times of day and thousands marks.
- 31 days whose last ten can't be supplied. 30 cuts with 1,000 lots took 13 s, as did one cut with 3,000. Five cuts
  with six deliveries a day each took 49 s.

### Bugs
**1. A valid sheet is refused if a quoted note has several lines with commas in them.** This is reservations.csv, as a
spreadsheet saves a cell with line breaks:

    date;guests;notas
    8/1/2027;60;"Sin sal, sin ajo
    Torta, velas
    Mesa 3, ventana"

With A8 at 1 case, A8 should go to 3, since README.md allows other columns and semicolons. The program called neither
butcher, and exited with 2 and "date: there's no column with this name". It read the sheet once the row `9/1/2027;0;`
was added, or the note was put on one line, so only short sheets are hit. A stock.csv with such a note was refused too, as
was a sheet with commas whose note had semicolons. It looks like bug 2 above, but here the header is plain.

### For the owner to decide
Each was tried, and can hurt. README.md or NOTES.md names part of 2, 4, 5, 6 and 7.
1. **A booking with last year's date is ignored without a word,** which is an easy slip in January. With `8/1/2026;60`
   and `9/1/2027;0`, A8's 3 cases were canceled, with exit 0. A sheet named Usual.csv is ignored as quietly, where the
   disk tells capitals apart: A8 went from 5 cases to 1, though 100 guests usually come.
2. **An order that's turned away with a 404 still counts.** A8 and B8 had 3 cases each for 60 guests, and the second
   butcher dropped B8 just after listing it. Its decrease got a 404, so A8 was canceled in its place, and Friday had no
   meat. The run exited with 3 and printed the 404, but had B8 as confirmed and nothing as running out.
3. **Deleting state/ during a doubt can add an increase twice,** and README.md doesn't warn of it. A8's increase from 1
   to 3 got 504s. In the next run he answered 429, so B8 went to 2. Then the first request arrived, which made 5 cases.
4. **An increase that meets someone else's change isn't tried again.** The butcher extended A8's cutoff just after
   listing it, so the increase got a 409. He'd have given the 3 cases, but Friday lacked 20 kg, with exit 1.
5. **A butcher who answers 429 to everything is still asked for every decrease,** at about 2 s each. With ten cuts and
   five days, a run took 114 s. It missed the other butcher's cutoff, which was a minute off, and four cuts ran short.
6. **Two slips are never put right.** Without usual.csv, 600 guests typed for 60 raised an order that keeps until the
   28th to 30 cases. It stayed there once the sheet was corrected, with no waste and exit 0. A stock.csv with a file
   time a year ahead was taken as today's count, as it would be all year, and its 30 kg canceled A8.
7. **Some harmless input stops the whole run,** though the message says why. One order for a cut that isn't on the menu,
   with a case of 4.53592 kg (10 lb), had its butcher's list refused, so neither butcher was asked. Sheets were refused
   for two extra columns with the same heading, a row without its empty last cell, and a stock.csv that's a link to
   another folder. So were two butchers at one address that differ only in their query and token.
