// Generated weeks, whose reports are compared with a plain count of the butchers' own books.
import server/scenarios { CommandResult, Peers, run_command, write_file }
import ../fake_butchers { Attempt, Entry, FakeButchers }
import ../main { add_order, book, eve_of, save_stock, with_thursday, write_menu }
import ../orders { Butcher, Order }
import ../plain_report { Cut, Kilo, today }
import ../projection { Kg }
import ../samples { SmallAmount, SmallDay, january, usual_sheet }

with scenarios
with Peers = FakeButchers {}

type Day = Int where today <= it <= today + 4
type Meat = lomo | asado | chorizo  // There's no chorizo on the menu.
type FewCases = Int where 0 <= it <= 3
type SmallCase = Int where 1 <= it <= 4

data Terms { delivery: Day, keeps: FewCases, case_kg: SmallCase }

// The butcher adds at most `spare` cases, and changes to the `revised` terms when it's amended.
data Offer {
  butcher: Butcher,
  meat: Meat,
  terms: Terms,
  cases: FewCases,
  least: FewCases,
  spare: FewCases,
  revised: Terms?,
}

type Offers = List<Offer> where it.size <= 10

// Books the guests who eat these kilos of each cut, from today on.
fn book_kilos(needs: [SmallAmount]) {
  book(List.filled_by(needs.size, at => "{january(today + at)},{2 * needs[at]}").join("\n"))
}

fn order_name(butcher: Butcher, day: Day) -> Text {
  "{if butcher is :first { "A" } else { "B" }}{day}"
}

// Each butcher numbers its own orders from 0. Today's are past their cutoffs.
fn add_offer(offer: Offer) {
  terms = offer.terms
  add_order(
    order_name(offer.butcher, terms.delivery),
    offer.cases,
    cut: offer.meat.name,
    use_by: terms.delivery + terms.keeps,
    case_kg: Kg(terms.case_kg),
    cutoff: eve_of(terms.delivery),
    least: offer.least,
    most: offer.cases + offer.spare,
    id: "{Peers.entries.count(entry => entry.butcher == offer.butcher.name)}",
  )
  at = Peers.entries.size - 1
  order = Peers.entries[at].order
  Peers.entries[at].revised = offer.revised.map(revised => Order {
    ..order,
    delivery: january(revised.delivery),
    use_by: january(revised.delivery + revised.keeps),
    cutoff: eve_of(revised.delivery),
    case_kg: Kg(revised.case_kg),
  })
}

// The run's deliveries, shortfalls, waste and exit code are what a plain count of the books gives.
fn expect_to_agree(run: CommandResult, menu: [Cut], books: [Entry], met_trouble: Bool = false) {
  plain = plain_report.sections_for(menu, books)
  expect plain_report.rows_under("Confirmed deliveries", run.stdout) == plain.deliveries
  expect plain_report.rows_under("May run out", run.stdout) == plain.shortfalls
  expect plain_report.rows_under("May go to waste", run.stdout) == plain.waste
  expect run.exit_code == if met_trouble { 3 } else if plain.shortfalls.is_empty() { 0 } else { 1 }
}

// ## Without usual.csv

test "the report and the exit code agree with the butchers' own books" (
  offers: Offers,
  needs: [SmallAmount; 5],
  stock: (Day, SmallAmount),
) {
  kilos = needs.map(need => Int(need))
  cold_room = List.filled(stock.1, Kilo { arrives: today, use_by: stock.0 })
  menu = [Cut { name: "Lomo", needs: kilos }, Cut { name: "Asado", needs: kilos, stock: cold_room }]
  with_thursday("", () => {
    book_kilos(needs)
    write_menu(["Lomo", "Asado"])
    save_stock("Asado,{stock.1},{january(stock.0)}")
    for offer in offers { add_offer(offer) }
    listed = copy Peers.entries
    run = run_command("kitchen")
    books = copy Peers.entries
    expect_to_agree(run, menu, books)

    // Unless a butcher changed the terms, no evening is worse off for the run.
    for cut in menu {
      meat = cut.name.lower_ascii()
      if offers.any(offer => offer.meat.name == meat and offer.revised is not none) { continue }
      lacked = cut.serve(listed).lacks
      for at, lack in cut.serve(books).lacks { expect lack <= lacked[at] }
    }

    for at, offer in offers {
      if offer.terms.delivery == today or offer.meat is :chorizo { expect books[at] == listed[at] }
    }
  })
}

type Fate = stays | dropped | dropped_after_a_lost_call

type FatedOffers = List<(Offer, Fate)> where it.size <= 10

test "once an order has had a 404, no row and no decrease relies on it" (
  offers: FatedOffers,
  needs: [SmallAmount; 5],
) {
  lomo = Cut { name: "Lomo", needs: needs.map(need => Int(need)) }
  with_thursday("", () => {
    book_kilos(needs)
    for at, (offer, fate) in offers {
      add_offer(Offer { ..offer, meat: :lomo, revised: none })
      Peers.entries[at].trouble = match fate {
        :stays => none
        :dropped => :dropped_once_listed
        :dropped_after_a_lost_call => :holds_then_refuses(404)
      }
    }

    // The books are kept call by call, from what the butchers have said by then.
    var books = copy Peers.entries, gone = Set<Size>()
    run = run_command("kitchen")
    for Attempt { at, entry, asked } in Peers.attempts {
      expect not gone.has(at)
      if entry.trouble == :holds_then_refuses(404) and entry.held.is_empty() { continue }

      had = entry.order.cases
      lacked = lomo.serve(books).lacks
      if entry.trouble is none {
        books[at].order.cases = asked.cases.clamp(min(entry.least, had), entry.most)
        expect asked.cases > had or lomo.serve(books).lacks == lacked
      } else {
        books[at].order.cases = 0
        gone.add(at)
      }
    }

    expect_to_agree(run, [lomo], books, met_trouble: not gone.is_empty())
  })
}

// The bookings change between the runs, and the second may have a shorter plan.
test "a silent butcher is asked one thing about each cut, and only confirmed cases are counted" (
  offers: Offers,
  earlier_needs: [SmallAmount; 5],
  needs: [SmallAmount; 5],
  days: SmallDay,
  silent: Butcher,
) {
  with_thursday("", () => {
    write_menu(["Lomo", "Asado"])
    for offer in offers { add_offer(offer) }
    Peers.silence(silent.name)
    book_kilos(earlier_needs)
    _ = run_command("kitchen")
    book_kilos(needs)
    run = run_command("kitchen --days {days}")

    // A withdrawal asks for the total that's already there, so any other is a new amendment.
    var sure = copy Peers.entries, asked_about = List<Text>(), doubts = List<Text>()
    for edit entry in sure {
      totals = Set.of(entry.held.map(asked => asked.cases)).keys()
      for total in totals.filter(total => total != entry.order.cases) {
        asked_about.push(entry.order.cut)
        doubts.push(plain_report.doubt_row(entry, total, last_day: today + days - 1))
        entry.order.cases = min(entry.order.cases, total)
      }
    }

    expect Set.of(asked_about).size == asked_about.size

    kilos = needs[..days].map(need => Int(need))
    menu = ["Lomo", "Asado"].map(name => Cut { name, needs: kilos })
    shortfalls = plain_report.sections_for(menu, sure).shortfalls
    expect plain_report.rows_under("May run out", run.stdout) == shortfalls
    if doubts.is_empty() {
      expect not run.stdout.contains("Not confirmed:")
    } else {
      expect plain_report.rows_under("Not confirmed", run.stdout) == doubts.sorted()
    }

    expect run.exit_code
      == if not doubts.is_empty() { 3 } else if shortfalls.is_empty() { 0 } else { 1 }
  })
}

// ## With usual.csv

type FewGuests = Int where 0 <= it <= 4
type LongKeeping = Int where 0 <= it <= 14
type ManyCases = Int where 0 <= it <= 20

data Crowd { usual: FewGuests, walk_ins: FewGuests, booked: FewGuests }

// An order of Lomo, which may keep well beyond the plan, and be far too large.
data LongOffer {
  butcher: Butcher,
  delivery: Day,
  keeps: LongKeeping,
  case_kg: SmallCase,
  cases: ManyCases,
  least: FewCases,
  spare: FewCases,
}

type LongOffers = List<LongOffer> where it.size <= 6

// The crowds are those of today and the days after it. Each guest eats a kilo.
fn with_crowds(crowds: [Crowd], offers: [LongOffer], story: fn()) {
  bookings = List.filled_by(crowds.size, at => "{january(today + at)},{crowds[at].booked}")
  with_thursday(bookings.join("\n"), () => {
    rows = List.filled_by(
      crowds.size,
      at => "{january(today + at)},{crowds[at].usual},{crowds[at].walk_ins}",
    )
    write_file("kitchen/usual.csv", usual_sheet(rows: rows.join("\n")))
    write_menu(["Lomo"], portion_grams: 1000)
    for at, offer in offers {
      add_order(
        order_name(offer.butcher, offer.delivery),
        offer.cases,
        use_by: offer.delivery + offer.keeps,
        case_kg: Kg(offer.case_kg),
        cutoff: eve_of(offer.delivery),
        least: offer.least,
        most: offer.cases + offer.spare,
        id: "{at}",
      )
    }

    story()
  })
}

fn Crowd.expected(self) -> Int { plain_report.expected_guests(@usual, @walk_ins, @booked) }

test "with usual.csv, the report has the plan's evenings alone, as the butchers' books feed them" (
  offers: LongOffers,
  crowds: [Crowd; 12],
  days: SmallDay,
) {
  with_crowds(crowds, offers, () => {
    run = run_command("kitchen --days {days}")
    books = Peers.entries.filter(entry => entry.order.delivery.day < today + days)
    kilos = crowds[..days].map(crowd => crowd.expected())
    guests =
      List.filled_by(days, at => plain_report.guests_row(today + at, crowds[at].booked, kilos[at]))
    expect plain_report.rows_under("Guests", run.stdout) == guests.sorted()
    expect_to_agree(run, [Cut { name: "Lomo", needs: kilos }], books)
  })
}

// Returns what the plan's evenings and the seven after them lack, with the plan's deliveries alone.
fn lacks_through_next_week(crowds: [Crowd], days: Int, stock: [Kilo], books: [Entry]) -> List<Int> {
  kilos = crowds[..days + 7].map(crowd => crowd.expected())
  planned = books.filter(entry => entry.order.delivery.day < today + days)
  Cut { name: "Lomo", needs: kilos, stock }.serve(planned).lacks
}

test "with usual.csv, just the cases are canceled that no evening through the next week needs" (
  offers: LongOffers,
  crowds: [Crowd; 12],
  days: SmallDay,
  stock: (LongKeeping, SmallAmount),
) {
  cold_room = List.filled(stock.1, Kilo { arrives: today, use_by: today + stock.0 })
  with_crowds(crowds, offers, () => {
    save_stock("Lomo,{stock.1},{january(today + stock.0)}")
    listed = copy Peers.entries
    _ = run_command("kitchen --days {days}")
    books = copy Peers.entries

    lacks = lacks_through_next_week(crowds, days, cold_room, books)
    lacked = lacks_through_next_week(crowds, days, cold_room, listed)
    for at, lack in lacks { expect lack <= lacked[at] }
    if lacked[..days].sum() == 0 {
      for at, offer in offers { expect books[at].order.cases <= offer.cases }
    }

    for at, offer in offers {
      if offer.delivery == today or offer.delivery >= today + days {
        expect books[at] == listed[at]
      } else if books[at].order.cases > offer.least {
        var lowered = copy books
        lowered[at].order.cases -= 1
        expect lacks_through_next_week(crowds, days, cold_room, lowered) != lacks
      }
    }
  })
}
