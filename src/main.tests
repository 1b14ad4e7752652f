// The helpers that the scenes share. A scene runs the real main against two fake butchers, on a
// simulated network, disk and clock. The scenes are in scenes/, which has a file for each subject.
import file_details
import system { FileTime }
import time { Date }
import server/scenarios {
  CommandResult, Peers, checkpoint, main_host, move_clock, peer_address, run_command, write_file,
}
import ./fake_butchers { Attempt, Entry, FakeButchers }
import ./orders { Butcher, CaseWeight, Cases, Order }
import ./plain_report { Cut, Kilo, today }
import ./projection { Kg }
import ./samples { SmallAmount, SmallDay, january, midnight, usual_sheet }

with scenarios
with Peers = FakeButchers {}

// ## Running a story

// Runs a story that begins at 10:00 on Thursday, January 7, 2027, in Buenos Aires. There's no
// stock, and each guest eats half a kilo of Lomo, so a case of 10 kg feeds twenty.
pub fn with_thursday(reservations: Str, story: fn()) {
  settings: [Str] = [
    "FIRST_BUTCHER_URL={peer_address("first")}",
    "FIRST_BUTCHER_TOKEN=first-token",
    "SECOND_BUTCHER_URL={peer_address("second")}",
    "SECOND_BUTCHER_TOKEN=second-token",
  ]
  scenarios.run(main, autostart: false, settings: settings, () => {
    move_clock(midnight(january(7)) + 10h - Clock.now())
    write_menu(["Lomo"])
    save_stock("")
    book(reservations)
    story()
  })
}

// ## The sheets

pub fn book(reservations: Str) {
  write_file("kitchen/reservations.csv", "date,guests\n{reservations}\n")
}

// Each guest eats one portion of each cut.
pub fn write_menu(cuts: [Text], portion_grams: Int = 500) {
  rows = cuts.map(cut => "{cut},{portion_grams},1\n").join("")
  write_file("kitchen/menu.csv", "cut,portion_grams,portions_per_guest\n{rows}")
}

pub fn save_stock(rows: Str) { write_file("kitchen/stock.csv", "cut,kg,use_by\n{rows}") }

pub fn set_saved_time(sheet: Str, saved: Moment) {
  main_host().run_function(() => {
    file_details.set_times("kitchen/{sheet}", FileTime.of(saved), FileTime.of(saved))
  })
}

// These letters have the same numbers in Windows-1252 as in Unicode.
pub fn windows_1252(text: Str) -> List<u8> { text.char_list().map(letter => u8(Int(letter))) }

// ## The butchers

// Returns 18:00 on the eve of this day of January.
pub fn eve_of(day: Int) -> Moment { midnight(january(day)) - 6h }

// Gives a butcher an order. "A8" is the first butcher's for January 8 and "B8" the second's, and a
// name such as "A8-2" makes another for that day. He takes any total from `least` through `most`.
// Unless the call says otherwise, the order's id is its name, and it doesn't keep. Its cutoff is on
// the eve of its delivery, or at noon for Thursday's, so that it's open.
pub fn add_order(
  name: Str,
  cases: Cases,
  cut: Str = "Lomo",
  use_by: Int? = none,
  case_kg: CaseWeight = 10,
  cutoff: Moment? = none,
  least: Cases = 0,
  most: Cases = 100,
  id: Str? = none,
) {
  day = name[1..].cut('-').0.to_int() else panic("an order's name has its day")
  order = Order {
    id: id else name,
    version: 1,
    cut,
    delivery: january(day),
    use_by: january(use_by else day),
    cutoff: cutoff else (if day == 7 { midnight(january(7)) + 12h } else { eve_of(day) }),
    case_kg,
    cases,
  }

  Peers.add(if name.starts_with("A") { "first" } else { "second" }, order, least, most)
}

// Returns each call that this butcher got, however many attempts it took.
pub fn calls_to(butcher: Str) -> List<Text> {
  attempts = Peers.attempts.filter(attempt => attempt.entry.butcher == butcher)
  Set.of(attempts.map(attempt => "{attempt.entry.order.id} for {attempt.asked.cases}")).keys()
}

// ## What a run does

// The run exits with 2 and this message, and neither prints a report nor calls a butcher.
pub fn expect_refusal(message: Str) {
  since = checkpoint()
  run = run_command("kitchen")
  expect since.outgoing_calls("PUT").is_empty() and since.outgoing_calls("GET").is_empty()
  expect run == CommandResult { exit_code: 2, stderr: "standing-orders: {message}\n" }
}

pub fn stale_count(saved: Date) -> Text {
  "stock.csv: it was last saved on {saved}. Save today's count, and run this again"
}

// The run exits with 3, and each section that's given has just these rows. Returns the report.
// The rows are in alphabetical order and have single spaces, and an amendment's is cut down to
// "A8 asked for 1 case".
pub fn expect_trouble(
  asked: [Str]? = none,
  deliveries: [Str]? = none,
  unconfirmed: [Str]? = none,
  lacking: [Str]? = none,
  command: Str = "kitchen",
) -> Text {
  run = run_command(command)
  expect run.exit_code == 3
  if asked is some(rows) {
    printed = plain_report.rows_under("Amendments", run.stdout).map(row => {
      row.cut_text(" butcher ").1?.cut_text(" in place of").0 else panic("a row names its butcher")
    })

    expect printed.sorted().join("\n") == rows.join("\n")
  }

  for (heading, expected) in [
    ("Confirmed deliveries", deliveries),
    ("Not confirmed", unconfirmed),
    ("May run out", lacking),
  ] {
    if expected is some(rows) {
      expect plain_report.rows_under(heading, run.stdout).join("\n") == rows.join("\n")
    }
  }

  run.stdout
}

// ## Stories that several files begin with

// Friday needs 50 kg, and 20 kg are on order. The first butcher has one more case to give.
pub fn with_busy_friday(story: fn()) {
  with_thursday("2027-01-08,100", () => {
    add_order("A8", 1, most: 2)
    add_order("B8", 1)
    Peers.cases_needed = 5
    story()
  })
}

// Leaves the first butcher's increase on its way, after a run that got no answer.
pub fn with_held_increase(story: fn()) {
  with_busy_friday(() => {
    Peers.entries[0].trouble = :holds
    expect run_command("kitchen").exit_code == 3 and Peers.cases() == [1, 1]
    story()
  })
}

// On each weekday, 40 guests usually come and 10 walk in.
pub fn with_usual_guests(reservations: Str, story: fn()) {
  with_thursday(reservations, () => {
    write_file("kitchen/usual.csv", usual_sheet())
    story()
  })
}

pub const friday_lowered = "Fri 8 Jan Lomo first butcher A8 3 or the 1 case asked for counted as 1"

// Friday and Saturday need a case each.
pub fn with_two_surpluses(story: fn()) {
  with_thursday("2027-01-08,20\n2027-01-09,20", () => {
    add_order("A8", 3)
    add_order("A9", 0)
    add_order("B8", 0)
    add_order("B9", 3)
    story()
  })
}

pub fn with_unanswered_decrease(story: fn()) {
  with_two_surpluses(() => {
    Peers.silence("first")
    _ = expect_trouble(
      asked: ["A8 asked for 1 case", "B9 asked for 1 case"],
      unconfirmed: [friday_lowered],
      lacking: [],
    )
    expect Peers.cases() == [3, 0, 0, 1]
    story()
  })
}

// ## Other scenes

// ## Generated weeks

type Day = Int where today <= it <= today + 4
type Meat = lomo | asado | chorizo  // There's no chorizo on the menu.
type FewCases = Int where 0 <= it <= 3
type SmallCase = Int where 1 <= it <= 4

data Terms { delivery: Day, keeps: FewCases, case_kg: SmallCase }

// The butcher adds at most `spare` cases, and changes to the `revised` terms when it's amended.
data Offer {
  butcher: Butcher,
  meat: Meat,
  terms: Terms,
  cases: FewCases,
  least: FewCases,
  spare: FewCases,
  revised: Terms?,
}

type Offers = List<Offer> where it.size <= 10

// Books the guests who eat these kilos of each cut, from today on.
fn book_kilos(needs: [SmallAmount]) {
  book(List.filled_by(needs.size, at => "{january(today + at)},{2 * needs[at]}").join("\n"))
}

fn order_name(butcher: Butcher, day: Day) -> Text {
  "{if butcher is :first { "A" } else { "B" }}{day}"
}

// Each butcher numbers its own orders from 0. Today's are past their cutoffs.
fn add_offer(offer: Offer) {
  terms = offer.terms
  add_order(
    order_name(offer.butcher, terms.delivery),
    offer.cases,
    cut: offer.meat.name,
    use_by: terms.delivery + terms.keeps,
    case_kg: Kg(terms.case_kg),
    cutoff: eve_of(terms.delivery),
    least: offer.least,
    most: offer.cases + offer.spare,
    id: "{Peers.entries.count(entry => entry.butcher == offer.butcher.name)}",
  )
  at = Peers.entries.size - 1
  order = Peers.entries[at].order
  Peers.entries[at].revised = offer.revised.map(revised => Order {
    ..order,
    delivery: january(revised.delivery),
    use_by: january(revised.delivery + revised.keeps),
    cutoff: eve_of(revised.delivery),
    case_kg: Kg(revised.case_kg),
  })
}

// The run's deliveries, shortfalls, waste and exit code are what a plain count of the books gives.
fn expect_to_agree(run: CommandResult, menu: [Cut], books: [Entry], met_trouble: Bool = false) {
  plain = plain_report.sections_for(menu, books)
  expect plain_report.rows_under("Confirmed deliveries", run.stdout) == plain.deliveries
  expect plain_report.rows_under("May run out", run.stdout) == plain.shortfalls
  expect plain_report.rows_under("May go to waste", run.stdout) == plain.waste
  expect run.exit_code == if met_trouble { 3 } else if plain.shortfalls.is_empty() { 0 } else { 1 }
}

test "the report and the exit code agree with the butchers' own books" (
  offers: Offers,
  needs: [SmallAmount; 5],
  stock: (Day, SmallAmount),
) {
  kilos = needs.map(need => Int(need))
  cold_room = List.filled(stock.1, Kilo { arrives: today, use_by: stock.0 })
  menu = [Cut { name: "Lomo", needs: kilos }, Cut { name: "Asado", needs: kilos, stock: cold_room }]
  with_thursday("", () => {
    book_kilos(needs)
    write_menu(["Lomo", "Asado"])
    save_stock("Asado,{stock.1},{january(stock.0)}")
    for offer in offers { add_offer(offer) }
    listed = copy Peers.entries
    run = run_command("kitchen")
    books = copy Peers.entries
    expect_to_agree(run, menu, books)

    // Unless a butcher changed the terms, no evening is worse off for the run.
    for cut in menu {
      meat = cut.name.lower_ascii()
      if offers.any(offer => offer.meat.name == meat and offer.revised is not none) { continue }
      lacked = cut.serve(listed).lacks
      for at, lack in cut.serve(books).lacks { expect lack <= lacked[at] }
    }

    for at, offer in offers {
      if offer.terms.delivery == today or offer.meat is :chorizo { expect books[at] == listed[at] }
    }
  })
}

type Fate = stays | dropped | dropped_after_a_lost_call

type FatedOffers = List<(Offer, Fate)> where it.size <= 10

test "once an order has had a 404, no row and no decrease relies on it" (
  offers: FatedOffers,
  needs: [SmallAmount; 5],
) {
  lomo = Cut { name: "Lomo", needs: needs.map(need => Int(need)) }
  with_thursday("", () => {
    book_kilos(needs)
    for at, (offer, fate) in offers {
      add_offer(Offer { ..offer, meat: :lomo, revised: none })
      Peers.entries[at].trouble = match fate {
        :stays => none
        :dropped => :dropped_once_listed
        :dropped_after_a_lost_call => :holds_then_refuses(404)
      }
    }

    // The books are kept call by call, from what the butchers have said by then.
    var books = copy Peers.entries, gone = Set<Size>()
    run = run_command("kitchen")
    for Attempt { at, entry, asked } in Peers.attempts {
      expect not gone.has(at)
      if entry.trouble == :holds_then_refuses(404) and entry.held.is_empty() { continue }

      had = entry.order.cases
      lacked = lomo.serve(books).lacks
      if entry.trouble is none {
        books[at].order.cases = asked.cases.clamp(min(entry.least, had), entry.most)
        expect asked.cases > had or lomo.serve(books).lacks == lacked
      } else {
        books[at].order.cases = 0
        gone.add(at)
      }
    }

    expect_to_agree(run, [lomo], books, met_trouble: not gone.is_empty())
  })
}

// The bookings change between the runs, and the second may have a shorter plan.
test "a silent butcher is asked one thing about each cut, and only confirmed cases are counted" (
  offers: Offers,
  earlier_needs: [SmallAmount; 5],
  needs: [SmallAmount; 5],
  days: SmallDay,
  silent: Butcher,
) {
  with_thursday("", () => {
    write_menu(["Lomo", "Asado"])
    for offer in offers { add_offer(offer) }
    Peers.silence(silent.name)
    book_kilos(earlier_needs)
    _ = run_command("kitchen")
    book_kilos(needs)
    run = run_command("kitchen --days {days}")

    // A withdrawal asks for the total that's already there, so any other is a new amendment.
    var sure = copy Peers.entries, asked_about = List<Text>(), doubts = List<Text>()
    for edit entry in sure {
      totals = Set.of(entry.held.map(asked => asked.cases)).keys()
      for total in totals.filter(total => total != entry.order.cases) {
        asked_about.push(entry.order.cut)
        doubts.push(plain_report.doubt_row(entry, total, last_day: today + days - 1))
        entry.order.cases = min(entry.order.cases, total)
      }
    }

    expect Set.of(asked_about).size == asked_about.size

    kilos = needs[..days].map(need => Int(need))
    menu = ["Lomo", "Asado"].map(name => Cut { name, needs: kilos })
    shortfalls = plain_report.sections_for(menu, sure).shortfalls
    expect plain_report.rows_under("May run out", run.stdout) == shortfalls
    if doubts.is_empty() {
      expect not run.stdout.contains("Not confirmed:")
    } else {
      expect plain_report.rows_under("Not confirmed", run.stdout) == doubts.sorted()
    }

    expect run.exit_code
      == if not doubts.is_empty() { 3 } else if shortfalls.is_empty() { 0 } else { 1 }
  })
}

// ## Generated weeks with usual.csv

type FewGuests = Int where 0 <= it <= 4
type LongKeeping = Int where 0 <= it <= 14
type ManyCases = Int where 0 <= it <= 20

data Crowd { usual: FewGuests, walk_ins: FewGuests, booked: FewGuests }

// An order of Lomo, which may keep well beyond the plan, and be far too large.
data LongOffer {
  butcher: Butcher,
  delivery: Day,
  keeps: LongKeeping,
  case_kg: SmallCase,
  cases: ManyCases,
  least: FewCases,
  spare: FewCases,
}

type LongOffers = List<LongOffer> where it.size <= 6

// The crowds are those of today and the days after it. Each guest eats a kilo.
fn with_crowds(crowds: [Crowd], offers: [LongOffer], story: fn()) {
  bookings = List.filled_by(crowds.size, at => "{january(today + at)},{crowds[at].booked}")
  with_thursday(bookings.join("\n"), () => {
    rows = List.filled_by(
      crowds.size,
      at => "{january(today + at)},{crowds[at].usual},{crowds[at].walk_ins}",
    )
    write_file("kitchen/usual.csv", usual_sheet(rows: rows.join("\n")))
    write_menu(["Lomo"], portion_grams: 1000)
    for at, offer in offers {
      add_order(
        order_name(offer.butcher, offer.delivery),
        offer.cases,
        use_by: offer.delivery + offer.keeps,
        case_kg: Kg(offer.case_kg),
        cutoff: eve_of(offer.delivery),
        least: offer.least,
        most: offer.cases + offer.spare,
        id: "{at}",
      )
    }

    story()
  })
}

fn Crowd.expected(self) -> Int { plain_report.expected_guests(@usual, @walk_ins, @booked) }

test "with usual.csv, the report has the plan's evenings alone, as the butchers' books feed them" (
  offers: LongOffers,
  crowds: [Crowd; 12],
  days: SmallDay,
) {
  with_crowds(crowds, offers, () => {
    run = run_command("kitchen --days {days}")
    books = Peers.entries.filter(entry => entry.order.delivery.day < today + days)
    kilos = crowds[..days].map(crowd => crowd.expected())
    guests =
      List.filled_by(days, at => plain_report.guests_row(today + at, crowds[at].booked, kilos[at]))
    expect plain_report.rows_under("Guests", run.stdout) == guests.sorted()
    expect_to_agree(run, [Cut { name: "Lomo", needs: kilos }], books)
  })
}

// Returns what the plan's evenings and the seven after them lack, with the plan's deliveries alone.
fn lacks_through_next_week(crowds: [Crowd], days: Int, stock: [Kilo], books: [Entry]) -> List<Int> {
  kilos = crowds[..days + 7].map(crowd => crowd.expected())
  planned = books.filter(entry => entry.order.delivery.day < today + days)
  Cut { name: "Lomo", needs: kilos, stock }.serve(planned).lacks
}

test "with usual.csv, just the cases are canceled that no evening through the next week needs" (
  offers: LongOffers,
  crowds: [Crowd; 12],
  days: SmallDay,
  stock: (LongKeeping, SmallAmount),
) {
  cold_room = List.filled(stock.1, Kilo { arrives: today, use_by: today + stock.0 })
  with_crowds(crowds, offers, () => {
    save_stock("Lomo,{stock.1},{january(today + stock.0)}")
    listed = copy Peers.entries
    _ = run_command("kitchen --days {days}")
    books = copy Peers.entries

    lacks = lacks_through_next_week(crowds, days, cold_room, books)
    lacked = lacks_through_next_week(crowds, days, cold_room, listed)
    for at, lack in lacks { expect lack <= lacked[at] }
    if lacked[..days].sum() == 0 {
      for at, offer in offers { expect books[at].order.cases <= offer.cases }
    }

    for at, offer in offers {
      if offer.delivery == today or offer.delivery >= today + days {
        expect books[at] == listed[at]
      } else if books[at].order.cases > offer.least {
        var lowered = copy books
        lowered[at].order.cases -= 1
        expect lacks_through_next_week(crowds, days, cold_room, lowered) != lacks
      }
    }
  })
}
