// The helpers that the scenes share. A scene runs the real main against two fake butchers, on a
// simulated network, disk and clock. The scenes are in scenes/, which has a file for each subject.
import file_details
import system { FileTime }
import time { Date }
import server/scenarios {
  Behavior, CommandResult, Peers, checkpoint, main_host, move_clock, peer_address, run_command,
  set_peer_behavior, start_command, write_file,
}
import ./fake_butchers { Attempt, Entry, FakeButchers }
import ./orders { Butcher, CaseWeight, Cases, Order }
import ./plain_report { Cut, Kilo, today }
import ./projection { Kg }
import ./samples { SmallAmount, SmallDay, january, midnight, usual_sheet }

with scenarios
with Peers = FakeButchers {}

// ## Running a story

// Runs a story that begins at 10:00 on Thursday, January 7, 2027, in Buenos Aires. There's no
// stock, and each guest eats half a kilo of Lomo, so a case of 10 kg feeds twenty.
pub fn with_thursday(reservations: Str, story: fn()) {
  settings: [Str] = [
    "FIRST_BUTCHER_URL={peer_address("first")}",
    "FIRST_BUTCHER_TOKEN=first-token",
    "SECOND_BUTCHER_URL={peer_address("second")}",
    "SECOND_BUTCHER_TOKEN=second-token",
  ]
  scenarios.run(main, autostart: false, settings: settings, () => {
    move_clock(midnight(january(7)) + 10h - Clock.now())
    write_menu(["Lomo"])
    save_stock("")
    book(reservations)
    story()
  })
}

// ## The sheets

pub fn book(reservations: Str) {
  write_file("kitchen/reservations.csv", "date,guests\n{reservations}\n")
}

// Each guest eats one portion of each cut.
pub fn write_menu(cuts: [Text], portion_grams: Int = 500) {
  rows = cuts.map(cut => "{cut},{portion_grams},1\n").join("")
  write_file("kitchen/menu.csv", "cut,portion_grams,portions_per_guest\n{rows}")
}

pub fn save_stock(rows: Str) { write_file("kitchen/stock.csv", "cut,kg,use_by\n{rows}") }

pub fn set_saved_time(sheet: Str, saved: Moment) {
  main_host().run_function(() => {
    file_details.set_times("kitchen/{sheet}", FileTime.of(saved), FileTime.of(saved))
  })
}

// These letters have the same numbers in Windows-1252 as in Unicode.
pub fn windows_1252(text: Str) -> List<u8> { text.char_list().map(letter => u8(Int(letter))) }

// ## The butchers

// Returns 18:00 on the eve of this day of January.
pub fn eve_of(day: Int) -> Moment { midnight(january(day)) - 6h }

// Gives a butcher an order. "A8" is the first butcher's for January 8 and "B8" the second's, and a
// name such as "A8-2" makes another for that day. He takes any total from `least` through `most`.
// Unless the call says otherwise, the order's id is its name, and it doesn't keep. Its cutoff is on
// the eve of its delivery, or at noon for Thursday's, so that it's open.
pub fn add_order(
  name: Str,
  cases: Cases,
  cut: Str = "Lomo",
  use_by: Int? = none,
  case_kg: CaseWeight = 10,
  cutoff: Moment? = none,
  least: Cases = 0,
  most: Cases = 100,
  id: Str? = none,
) {
  day = name[1..].cut('-').0.to_int() else panic("an order's name has its day")
  order = Order {
    id: id else name,
    version: 1,
    cut,
    delivery: january(day),
    use_by: january(use_by else day),
    cutoff: cutoff else (if day == 7 { midnight(january(7)) + 12h } else { eve_of(day) }),
    case_kg,
    cases,
  }

  Peers.add(if name.starts_with("A") { "first" } else { "second" }, order, least, most)
}

// Returns each call that this butcher got, however many attempts it took.
pub fn calls_to(butcher: Str) -> List<Text> {
  attempts = Peers.attempts.filter(attempt => attempt.entry.butcher == butcher)
  Set.of(attempts.map(attempt => "{attempt.entry.order.id} for {attempt.asked.cases}")).keys()
}

// ## What a run does

// The run exits with 2 and this message, and neither prints a report nor calls a butcher.
pub fn expect_refusal(message: Str) {
  since = checkpoint()
  run = run_command("kitchen")
  expect since.outgoing_calls("PUT").is_empty() and since.outgoing_calls("GET").is_empty()
  expect run == CommandResult { exit_code: 2, stderr: "standing-orders: {message}\n" }
}

pub fn stale_count(saved: Date) -> Text {
  "stock.csv: it was last saved on {saved}. Save today's count, and run this again"
}

// The run exits with 3, and each section that's given has just these rows. Returns the report.
// The rows are in alphabetical order and have single spaces, and an amendment's is cut down to
// "A8 asked for 1 case".
pub fn expect_trouble(
  asked: [Str]? = none,
  deliveries: [Str]? = none,
  unconfirmed: [Str]? = none,
  lacking: [Str]? = none,
  command: Str = "kitchen",
) -> Text {
  run = run_command(command)
  expect run.exit_code == 3
  if asked is some(rows) {
    printed = plain_report.rows_under("Amendments", run.stdout).map(row => {
      row.cut_text(" butcher ").1?.cut_text(" in place of").0 else panic("a row names its butcher")
    })

    expect printed.sorted().join("\n") == rows.join("\n")
  }

  for (heading, expected) in [
    ("Confirmed deliveries", deliveries),
    ("Not confirmed", unconfirmed),
    ("May run out", lacking),
  ] {
    if expected is some(rows) {
      expect plain_report.rows_under(heading, run.stdout).join("\n") == rows.join("\n")
    }
  }

  run.stdout
}

// ## Stories that several files begin with

// Friday needs 50 kg, and 20 kg are on order. The first butcher has one more case to give.
pub fn with_busy_friday(story: fn()) {
  with_thursday("2027-01-08,100", () => {
    add_order("A8", 1, most: 2)
    add_order("B8", 1)
    Peers.cases_needed = 5
    story()
  })
}

// Leaves the first butcher's increase on its way, after a run that got no answer.
pub fn with_held_increase(story: fn()) {
  with_busy_friday(() => {
    Peers.entries[0].trouble = :holds
    expect run_command("kitchen").exit_code == 3 and Peers.cases() == [1, 1]
    story()
  })
}

// On each weekday, 40 guests usually come and 10 walk in.
pub fn with_usual_guests(reservations: Str, story: fn()) {
  with_thursday(reservations, () => {
    write_file("kitchen/usual.csv", usual_sheet())
    story()
  })
}

pub const friday_lowered = "Fri 8 Jan Lomo first butcher A8 3 or the 1 case asked for counted as 1"

// Friday and Saturday need a case each.
pub fn with_two_surpluses(story: fn()) {
  with_thursday("2027-01-08,20\n2027-01-09,20", () => {
    add_order("A8", 3)
    add_order("A9", 0)
    add_order("B8", 0)
    add_order("B9", 3)
    story()
  })
}

pub fn with_unanswered_decrease(story: fn()) {
  with_two_surpluses(() => {
    Peers.silence("first")
    _ = expect_trouble(
      asked: ["A8 asked for 1 case", "B9 asked for 1 case"],
      unconfirmed: [friday_lowered],
      lacking: [],
    )
    expect Peers.cases() == [3, 0, 0, 1]
    story()
  })
}

// ## Other scenes

test "a butcher who says to come back in an hour doesn't cost the other's cutoff" {
  status = each(429, 503)
  with_busy_friday(() => {
    Peers.entries[1].order.cutoff = Clock.now() + 30m
    headers: List<(Text, Text)> = [("retry-after", "3600")]
    set_peer_behavior("first", Behavior { path: "/orders/A8", response: :status(status), headers })
    exit_code = start_command("kitchen").wait_for_exit(3h)
    expect Peers.cases() == [1, 4] and exit_code == 3
  })
}

test "a butcher who stalls, or asks for a short wait, is tried three times" {
  behavior = each(
    Behavior { response: :stall },
    Behavior { response: :status(429), headers: [("retry-after", "20")] },
  )
  with_busy_friday(() => {
    set_peer_behavior("first", Behavior { ..behavior, path: "/orders/A8" })
    since = checkpoint()
    expect run_command("kitchen").exit_code == 3
    expect since.outgoing_calls("PUT /orders/A8").size == 3
  })
}

// ## Failures that outlast a run

type Seconds = Int where 0 <= it <= 40_000

// A run makes at most three calls to the first butcher: a withdrawal, a list and an increase.
test "no call holds up a run for over a minute, however long a butcher asks or takes" (
  asked: Seconds,
  delay: Seconds?,
  is_in_doubt: Bool,
) {
  path = each("/", "/orders/A8")
  status = each(429, 503)
  with_busy_friday(() => {
    if is_in_doubt {
      Peers.entries[0].trouble = :holds
      expect run_command("kitchen").exit_code == 3
    }

    set_peer_behavior("first", Behavior {
      path,
      response: :status(status),
      headers: [("retry-after", "{asked}")],
      delay: Duration.from_seconds(delay else 0),
    })

    expect start_command("kitchen").wait_for_exit(3m) == 3
  })
}

// ## A dropped order

test "an order isn't canceled in place of one that has been dropped" {
  with_thursday("2027-01-08,60", () => {
    add_order("A8", 3)
    add_order("B8", 3)
    Peers.entries[1].trouble = :dropped_once_listed
    stdout = """
      Plan for Thu 7 Jan to Fri 8 Jan

      Amendments:
        Fri 8 Jan  Lomo  second butcher  B8  asked for 0 cases in place of 3  not amended: answered 404

      Confirmed deliveries:
        Fri 8 Jan  Lomo  first butcher  A8  3 cases of 10 kg  use by Fri 8 Jan  open

      May run out: none

      May go to waste: none

      """
    expect run_command("kitchen") == CommandResult { exit_code: 3, stdout }
    expect Peers.entries[0].order.version == 1
  })
}

test "the other butcher is asked for a dropped order's cases, as well as for its increase" {
  (most, lacks): (Cases, [Str]) = each((3, []), (2, ["Fri 8 Jan Lomo lacks 10 kg of 30 kg"]))
  with_thursday("2027-01-08,60", () => {
    add_order("A8", 1)
    add_order("B8", 0)
    Peers.entries[0].trouble = :dropped_once_listed
    Peers.entries[1].most = most
    delivery = "Fri 8 Jan Lomo second butcher B8 {most} cases of 10 kg use by Fri 8 Jan open"
    since = checkpoint()
    _ = expect_trouble(deliveries: [delivery], lacking: lacks)
    expect since.outgoing_calls("PUT /orders/A8").size == 1 and Peers.cases()[1] == most
  })
}

test "an order that was lowered is raised again if the one that was to replace it is gone" {
  with_thursday("2027-01-08,40", () => {
    add_order("A8", 3)
    add_order("B8", 3)
    Peers.entries[0].trouble = :dropped_once_listed
    _ = expect_trouble(lacking: [])
    expect Peers.cases()[1] == 2 and Peers.entries[1].order.version == 3
  })
}

test "an order that was lowered before another's 404 is only raised for the plan's own evenings" {
  with_usual_guests("", () => {
    add_order("A7", 10, use_by: 28)
    add_order("B8", 20, use_by: 28)
    Peers.entries[1].trouble = :dropped_once_listed
    _ = expect_trouble(lacking: [], command: "kitchen --days 2")
    expect Peers.attempts.map(attempt => (attempt.at, attempt.asked.cases))
      == [(0, 2), (1, 16), (0, 4)]
    expect Peers.cases()[0] == 4
  })
}

test "a 404 for a decrease doesn't put that butcher's other deliveries last" {
  with_thursday("2027-01-09,20", () => {
    add_order("A8", 3, use_by: 9)
    add_order("A9", 0)
    add_order("B9", 0)
    Peers.entries[0].trouble = :dropped_once_listed
    _ = expect_trouble(lacking: [])
    expect Peers.cases()[1..] == [1, 0]
  })
}

test "an increase that may have had an effect before its 404 is neither counted nor ordered again" {
  with_thursday("2027-01-08,60", () => {
    add_order("A8", 1)
    add_order("B8", 0)
    Peers.entries[0].trouble = :holds_then_refuses(404)
    report = expect_trouble(asked: ["A8 asked for 3 cases"], unconfirmed: [
      "Fri 8 Jan Lomo first butcher A8 1 or the 3 cases asked for counted as 0",
    ])
    expect report.contains("Fri 8 Jan  Lomo  lacks 30 kg of 30 kg\n") and Peers.cases()[1] == 0

    Peers.entries[0].trouble = :dropped
    expect run_command("kitchen").exit_code == 0 and Peers.cases()[1] == 3
  })
}

test "the other butcher makes up for an order that's gone after a decrease that isn't confirmed" {
  with_thursday("2027-01-08,20", () => {
    add_order("A8", 3)
    add_order("B8", 0)
    Peers.entries[0].trouble = :holds_then_refuses(404)
    _ = expect_trouble(
      asked: ["A8 asked for 1 case", "B8 asked for 1 case"],
      unconfirmed: ["Fri 8 Jan Lomo first butcher A8 3 or the 1 case asked for counted as 0"],
      lacking: [],
    )
    expect Peers.cases()[1] == 1
  })
}

// ## A stalling butcher

const five_cuts: List<Text> = ["Asado", "Bife", "Cuadril", "Lomo", "Matambre"]

// Each cut has 3 cases from the first butcher on Friday, and 1 from the second on Saturday.
fn with_five_cuts(reservations: Str, story: fn()) {
  with_thursday(reservations, () => {
    write_menu(five_cuts)
    for at, cut in five_cuts {
      add_order("A8-{at}", 3, cut: cut)
      add_order("B9-{at}", 1, cut: cut)
    }

    story()
  })
}

// From now on the first butcher keeps each amendment waiting, and the second has two minutes left.
fn stall_before_cutoffs() {
  Peers.silence("first", :stalls)
  Peers.attempts = []
  for at in 0..Peers.entries.size {
    if Peers.entries[at].butcher == "second" { Peers.entries[at].order.cutoff = Clock.now() + 2m }
  }
}

fn friday_doubts(count: Size) -> List<Text> {
  List.filled_by(count, at => {
    "Fri 8 Jan {five_cuts[at]} first butcher A8-{at} 3 or the 1 case asked for counted as 1"
  })
}

const kept_back = "not amended: the butcher isn't answering"

test "a butcher who has stalled for a minute is sent no more amendments, until the next run" {
  with_five_cuts("2027-01-08,20\n2027-01-09,80", () => {
    stall_before_cutoffs()
    run = run_command("kitchen")
    expect Peers.cases() == [3, 4, 3, 4, 3, 4, 3, 4, 3, 4]
    expect calls_to("first") == ["A8-0 for 1", "A8-1 for 1"]
    expect run.exit_code == 3 and run.stdout.contains("May run out: none\n")
    expect plain_report.rows_under("Not confirmed", run.stdout) == friday_doubts(2)
    for at in 2..5 {
      order = "Fri 8 Jan {five_cuts[at]} first butcher A8-{at}"
      expect plain_report.rows_under("Amendments", run.stdout)
        .has("{order} asked for 1 case in place of 3 {kept_back}")
      expect plain_report.rows_under("Confirmed deliveries", run.stdout)
        .has("{order} 3 cases of 10 kg use by Fri 8 Jan open")
    }

    Peers.answer_again()
    Peers.attempts = []
    expect run_command("kitchen").exit_code == 0 and Peers.cases() == [1, 4, 1, 4, 1, 4, 1, 4, 1, 4]
    expect calls_to("first").filter(call => call.ends_with("for 3")) == ["A8-0 for 3", "A8-1 for 3"]
  })
}

test "a butcher who has stalled for a minute is sent no more withdrawals, and those stay in doubt" {
  with_five_cuts("2027-01-08,20\n2027-01-09,20", () => {
    Peers.silence("first")
    earlier = run_command("kitchen")
    expect earlier.exit_code == 3
    expect plain_report.rows_under("Not confirmed", earlier.stdout) == friday_doubts(5)

    book("2027-01-08,20\n2027-01-09,80")
    stall_before_cutoffs()
    run = run_command("kitchen")
    expect Peers.cases() == [3, 4, 3, 4, 3, 4, 3, 4, 3, 4]
    expect calls_to("first") == ["A8-0 for 3", "A8-1 for 3"]
    expect run.exit_code == 3 and run.stdout.contains("May run out: none\n")
    expect plain_report.rows_under("Not confirmed", run.stdout) == friday_doubts(5)
  })
}

test "the other butcher is asked for an increase that's kept back from one who has stalled" {
  with_five_cuts("2027-01-08,20\n2027-01-09,20", () => {
    add_order("A9", 0, cut: "Matambre")
    Peers.entries[9].order.cases = 0
    stall_before_cutoffs()
    run = run_command("kitchen")
    expect run.stdout.contains("asked for 1 case in place of 0  {kept_back}\n")
    expect run.stdout.contains("May run out: none\n") and Peers.cases()[9..] == [1, 0]
  })
}

test "the minute is up at 60 s, and not before" {
  (delay, calls) = each((5_900ms, 11), (6s, 10))
  with_thursday("2027-01-08,0", () => {
    for at in 0..12 {
      add_order("A8-{at}", 1)
      Peers.entries[at].delay = delay
    }

    Peers.silence("first", :refuses(403))
    expect run_command("kitchen").exit_code == 3 and calls_to("first").size == calls
  })
}

type FewSeconds = Int where 0 <= it <= 70

// He takes some time to turn each attempt away, and then asks for a wait.
test "however he stalls, a butcher's amendments hold up a run for under two minutes" (
  waits: [(FewSeconds, FewSeconds); 5],
) {
  with_five_cuts("2027-01-08,20\n2027-01-09,20", () => {
    for at, (delay, asked) in waits {
      set_peer_behavior("first", Behavior {
        path: "/orders/A8-{at}",
        response: :status(429),
        headers: [("retry-after", "{asked}")],
        delay: Duration.from_seconds(delay),
      })
    }

    expect start_command("kitchen").wait_for_exit(2m) == 3
  })
}

// A butcher takes 8 s to answer or to refuse, and a stalled call is given up after some 32 s.
table Manner | seconds_lost: Int {
  answers    | 0
  refuses    | 8
  stalls     | 32
}

// How a butcher treats one order, and whether an earlier run left its decrease in doubt.
data Treatment { manner: Manner, is_in_doubt: Bool }

// Each cut has an order from each butcher.
type Treatments = List<[Treatment; 2]> where 1 <= it.size <= 8

test "each butcher is called just until he has lost a minute, whatever the calls are for" (
  cuts: Treatments,
) {
  with_thursday("2027-01-08,20\n2027-01-09,20", () => {
    write_menu(List.filled_by(cuts.size, at => "cut {at}"))
    for at, treatments in cuts {
      for butcher, name in ["A8", "B9"] {
        cases: Cases = if treatments[butcher].is_in_doubt { 3 } else { 1 }
        add_order(name, cases, cut: "cut {at}", id: "{at}")
      }
    }

    for butcher in Butcher.all { Peers.silence(butcher.name) }
    _ = run_command("kitchen")
    for at in 0..Peers.entries.size {
      Peers.entries[at].order.cases = 3
      Peers.entries[at].delay = 8s
      Peers.entries[at].trouble = match cuts[at / 2][at % 2].manner {
        :answers => none
        :refuses => :refuses(403)
        :stalls => :stalls
      }
    }

    Peers.attempts = []
    report = run_command("kitchen").stdout
    var kept = 0, doubts = 0
    for butcher in Butcher.all {
      var own = cuts.map(treatments => treatments[Int(butcher)]), lost = 0, calls = List<Text>()
      for at, edit order in own {
        if not order.is_in_doubt or lost >= 60 { continue }
        calls.push("{at} for 3")
        lost += order.manner.seconds_lost
        order.is_in_doubt = order.manner is not :answers
      }

      for at, order in own {
        if order.is_in_doubt {
          doubts += 1
        } else if lost >= 60 {
          kept += 1
        } else {
          calls.push("{at} for 1")
          lost += order.manner.seconds_lost
          if order.manner is :stalls { doubts += 1 }
        }
      }

      expect calls_to(butcher.name) == calls
    }

    expect report.count(kept_back) == kept and report.count("counted as") == doubts
  })
}

// ## Generated weeks

type Day = Int where today <= it <= today + 4
type Meat = lomo | asado | chorizo  // There's no chorizo on the menu.
type FewCases = Int where 0 <= it <= 3
type SmallCase = Int where 1 <= it <= 4

data Terms { delivery: Day, keeps: FewCases, case_kg: SmallCase }

// The butcher adds at most `spare` cases, and changes to the `revised` terms when it's amended.
data Offer {
  butcher: Butcher,
  meat: Meat,
  terms: Terms,
  cases: FewCases,
  least: FewCases,
  spare: FewCases,
  revised: Terms?,
}

type Offers = List<Offer> where it.size <= 10

// Books the guests who eat these kilos of each cut, from today on.
fn book_kilos(needs: [SmallAmount]) {
  book(List.filled_by(needs.size, at => "{january(today + at)},{2 * needs[at]}").join("\n"))
}

fn order_name(butcher: Butcher, day: Day) -> Text {
  "{if butcher is :first { "A" } else { "B" }}{day}"
}

// Each butcher numbers its own orders from 0. Today's are past their cutoffs.
fn add_offer(offer: Offer) {
  terms = offer.terms
  add_order(
    order_name(offer.butcher, terms.delivery),
    offer.cases,
    cut: offer.meat.name,
    use_by: terms.delivery + terms.keeps,
    case_kg: Kg(terms.case_kg),
    cutoff: eve_of(terms.delivery),
    least: offer.least,
    most: offer.cases + offer.spare,
    id: "{Peers.entries.count(entry => entry.butcher == offer.butcher.name)}",
  )
  at = Peers.entries.size - 1
  order = Peers.entries[at].order
  Peers.entries[at].revised = offer.revised.map(revised => Order {
    ..order,
    delivery: january(revised.delivery),
    use_by: january(revised.delivery + revised.keeps),
    cutoff: eve_of(revised.delivery),
    case_kg: Kg(revised.case_kg),
  })
}

// The run's deliveries, shortfalls, waste and exit code are what a plain count of the books gives.
fn expect_to_agree(run: CommandResult, menu: [Cut], books: [Entry], met_trouble: Bool = false) {
  plain = plain_report.sections_for(menu, books)
  expect plain_report.rows_under("Confirmed deliveries", run.stdout) == plain.deliveries
  expect plain_report.rows_under("May run out", run.stdout) == plain.shortfalls
  expect plain_report.rows_under("May go to waste", run.stdout) == plain.waste
  expect run.exit_code == if met_trouble { 3 } else if plain.shortfalls.is_empty() { 0 } else { 1 }
}

test "the report and the exit code agree with the butchers' own books" (
  offers: Offers,
  needs: [SmallAmount; 5],
  stock: (Day, SmallAmount),
) {
  kilos = needs.map(need => Int(need))
  cold_room = List.filled(stock.1, Kilo { arrives: today, use_by: stock.0 })
  menu = [Cut { name: "Lomo", needs: kilos }, Cut { name: "Asado", needs: kilos, stock: cold_room }]
  with_thursday("", () => {
    book_kilos(needs)
    write_menu(["Lomo", "Asado"])
    save_stock("Asado,{stock.1},{january(stock.0)}")
    for offer in offers { add_offer(offer) }
    listed = copy Peers.entries
    run = run_command("kitchen")
    books = copy Peers.entries
    expect_to_agree(run, menu, books)

    // Unless a butcher changed the terms, no evening is worse off for the run.
    for cut in menu {
      meat = cut.name.lower_ascii()
      if offers.any(offer => offer.meat.name == meat and offer.revised is not none) { continue }
      lacked = cut.serve(listed).lacks
      for at, lack in cut.serve(books).lacks { expect lack <= lacked[at] }
    }

    for at, offer in offers {
      if offer.terms.delivery == today or offer.meat is :chorizo { expect books[at] == listed[at] }
    }
  })
}

type Fate = stays | dropped | dropped_after_a_lost_call

type FatedOffers = List<(Offer, Fate)> where it.size <= 10

test "once an order has had a 404, no row and no decrease relies on it" (
  offers: FatedOffers,
  needs: [SmallAmount; 5],
) {
  lomo = Cut { name: "Lomo", needs: needs.map(need => Int(need)) }
  with_thursday("", () => {
    book_kilos(needs)
    for at, (offer, fate) in offers {
      add_offer(Offer { ..offer, meat: :lomo, revised: none })
      Peers.entries[at].trouble = match fate {
        :stays => none
        :dropped => :dropped_once_listed
        :dropped_after_a_lost_call => :holds_then_refuses(404)
      }
    }

    // The books are kept call by call, from what the butchers have said by then.
    var books = copy Peers.entries, gone = Set<Size>()
    run = run_command("kitchen")
    for Attempt { at, entry, asked } in Peers.attempts {
      expect not gone.has(at)
      if entry.trouble == :holds_then_refuses(404) and entry.held.is_empty() { continue }

      had = entry.order.cases
      lacked = lomo.serve(books).lacks
      if entry.trouble is none {
        books[at].order.cases = asked.cases.clamp(min(entry.least, had), entry.most)
        expect asked.cases > had or lomo.serve(books).lacks == lacked
      } else {
        books[at].order.cases = 0
        gone.add(at)
      }
    }

    expect_to_agree(run, [lomo], books, met_trouble: not gone.is_empty())
  })
}

// The bookings change between the runs, and the second may have a shorter plan.
test "a silent butcher is asked one thing about each cut, and only confirmed cases are counted" (
  offers: Offers,
  earlier_needs: [SmallAmount; 5],
  needs: [SmallAmount; 5],
  days: SmallDay,
  silent: Butcher,
) {
  with_thursday("", () => {
    write_menu(["Lomo", "Asado"])
    for offer in offers { add_offer(offer) }
    Peers.silence(silent.name)
    book_kilos(earlier_needs)
    _ = run_command("kitchen")
    book_kilos(needs)
    run = run_command("kitchen --days {days}")

    // A withdrawal asks for the total that's already there, so any other is a new amendment.
    var sure = copy Peers.entries, asked_about = List<Text>(), doubts = List<Text>()
    for edit entry in sure {
      totals = Set.of(entry.held.map(asked => asked.cases)).keys()
      for total in totals.filter(total => total != entry.order.cases) {
        asked_about.push(entry.order.cut)
        doubts.push(plain_report.doubt_row(entry, total, last_day: today + days - 1))
        entry.order.cases = min(entry.order.cases, total)
      }
    }

    expect Set.of(asked_about).size == asked_about.size

    kilos = needs[..days].map(need => Int(need))
    menu = ["Lomo", "Asado"].map(name => Cut { name, needs: kilos })
    shortfalls = plain_report.sections_for(menu, sure).shortfalls
    expect plain_report.rows_under("May run out", run.stdout) == shortfalls
    if doubts.is_empty() {
      expect not run.stdout.contains("Not confirmed:")
    } else {
      expect plain_report.rows_under("Not confirmed", run.stdout) == doubts.sorted()
    }

    expect run.exit_code
      == if not doubts.is_empty() { 3 } else if shortfalls.is_empty() { 0 } else { 1 }
  })
}

// ## Generated weeks with usual.csv

type FewGuests = Int where 0 <= it <= 4
type LongKeeping = Int where 0 <= it <= 14
type ManyCases = Int where 0 <= it <= 20

data Crowd { usual: FewGuests, walk_ins: FewGuests, booked: FewGuests }

// An order of Lomo, which may keep well beyond the plan, and be far too large.
data LongOffer {
  butcher: Butcher,
  delivery: Day,
  keeps: LongKeeping,
  case_kg: SmallCase,
  cases: ManyCases,
  least: FewCases,
  spare: FewCases,
}

type LongOffers = List<LongOffer> where it.size <= 6

// The crowds are those of today and the days after it. Each guest eats a kilo.
fn with_crowds(crowds: [Crowd], offers: [LongOffer], story: fn()) {
  bookings = List.filled_by(crowds.size, at => "{january(today + at)},{crowds[at].booked}")
  with_thursday(bookings.join("\n"), () => {
    rows = List.filled_by(
      crowds.size,
      at => "{january(today + at)},{crowds[at].usual},{crowds[at].walk_ins}",
    )
    write_file("kitchen/usual.csv", usual_sheet(rows: rows.join("\n")))
    write_menu(["Lomo"], portion_grams: 1000)
    for at, offer in offers {
      add_order(
        order_name(offer.butcher, offer.delivery),
        offer.cases,
        use_by: offer.delivery + offer.keeps,
        case_kg: Kg(offer.case_kg),
        cutoff: eve_of(offer.delivery),
        least: offer.least,
        most: offer.cases + offer.spare,
        id: "{at}",
      )
    }

    story()
  })
}

fn Crowd.expected(self) -> Int { plain_report.expected_guests(@usual, @walk_ins, @booked) }

test "with usual.csv, the report has the plan's evenings alone, as the butchers' books feed them" (
  offers: LongOffers,
  crowds: [Crowd; 12],
  days: SmallDay,
) {
  with_crowds(crowds, offers, () => {
    run = run_command("kitchen --days {days}")
    books = Peers.entries.filter(entry => entry.order.delivery.day < today + days)
    kilos = crowds[..days].map(crowd => crowd.expected())
    guests =
      List.filled_by(days, at => plain_report.guests_row(today + at, crowds[at].booked, kilos[at]))
    expect plain_report.rows_under("Guests", run.stdout) == guests.sorted()
    expect_to_agree(run, [Cut { name: "Lomo", needs: kilos }], books)
  })
}

// Returns what the plan's evenings and the seven after them lack, with the plan's deliveries alone.
fn lacks_through_next_week(crowds: [Crowd], days: Int, stock: [Kilo], books: [Entry]) -> List<Int> {
  kilos = crowds[..days + 7].map(crowd => crowd.expected())
  planned = books.filter(entry => entry.order.delivery.day < today + days)
  Cut { name: "Lomo", needs: kilos, stock }.serve(planned).lacks
}

test "with usual.csv, just the cases are canceled that no evening through the next week needs" (
  offers: LongOffers,
  crowds: [Crowd; 12],
  days: SmallDay,
  stock: (LongKeeping, SmallAmount),
) {
  cold_room = List.filled(stock.1, Kilo { arrives: today, use_by: today + stock.0 })
  with_crowds(crowds, offers, () => {
    save_stock("Lomo,{stock.1},{january(today + stock.0)}")
    listed = copy Peers.entries
    _ = run_command("kitchen --days {days}")
    books = copy Peers.entries

    lacks = lacks_through_next_week(crowds, days, cold_room, books)
    lacked = lacks_through_next_week(crowds, days, cold_room, listed)
    for at, lack in lacks { expect lack <= lacked[at] }
    if lacked[..days].sum() == 0 {
      for at, offer in offers { expect books[at].order.cases <= offer.cases }
    }

    for at, offer in offers {
      if offer.delivery == today or offer.delivery >= today + days {
        expect books[at] == listed[at]
      } else if books[at].order.cases > offer.least {
        var lowered = copy books
        lowered[at].order.cases -= 1
        expect lacks_through_next_week(crowds, days, cold_room, lowered) != lacks
      }
    }
  })
}
