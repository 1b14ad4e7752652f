// The helpers that the scenes share. A scene runs the real main against two fake butchers, on a
// simulated network, disk and clock. The scenes are in scenes/, which has a file for each subject.
import file_details
import system { FileTime }
import time { Date }
import server/scenarios {
  CommandResult, Peers, checkpoint, main_host, move_clock, peer_address, run_command, write_file,
}
import ./fake_butchers { FakeButchers }
import ./orders { CaseWeight, Cases, Order }
import ./plain_report
import ./samples { january, midnight, usual_sheet }

with scenarios
with Peers = FakeButchers {}

// ## Running a story

// Runs a story that begins at 10:00 on Thursday, January 7, 2027, in Buenos Aires. There's no
// stock, and each guest eats half a kilo of Lomo, so a case of 10 kg feeds twenty.
pub fn with_thursday(reservations: Str, story: fn()) {
  settings: [Str] = [
    "FIRST_BUTCHER_URL={peer_address("first")}",
    "FIRST_BUTCHER_TOKEN=first-token",
    "SECOND_BUTCHER_URL={peer_address("second")}",
    "SECOND_BUTCHER_TOKEN=second-token",
  ]
  scenarios.run(main, autostart: false, settings: settings, () => {
    move_clock(midnight(january(7)) + 10h - Clock.now())
    write_menu(["Lomo"])
    save_stock("")
    book(reservations)
    story()
  })
}

// ## The sheets

pub fn book(reservations: Str) {
  write_file("kitchen/reservations.csv", "date,guests\n{reservations}\n")
}

// Each guest eats one portion of each cut.
pub fn write_menu(cuts: [Text], portion_grams: Int = 500) {
  rows = cuts.map(cut => "{cut},{portion_grams},1\n").join("")
  write_file("kitchen/menu.csv", "cut,portion_grams,portions_per_guest\n{rows}")
}

pub fn save_stock(rows: Str) { write_file("kitchen/stock.csv", "cut,kg,use_by\n{rows}") }

pub fn set_saved_time(sheet: Str, saved: Moment) {
  main_host().run_function(() => {
    file_details.set_times("kitchen/{sheet}", FileTime.of(saved), FileTime.of(saved))
  })
}

// These letters have the same numbers in Windows-1252 as in Unicode.
pub fn windows_1252(text: Str) -> List<u8> { text.char_list().map(letter => u8(Int(letter))) }

// ## The butchers

// Returns 18:00 on the eve of this day of January.
pub fn eve_of(day: Int) -> Moment { midnight(january(day)) - 6h }

// Gives a butcher an order. "A8" is the first butcher's for January 8 and "B8" the second's, and a
// name such as "A8-2" makes another for that day. He takes any total from `least` through `most`.
// Unless the call says otherwise, the order's id is its name, and it doesn't keep. Its cutoff is on
// the eve of its delivery, or at noon for Thursday's, so that it's open.
pub fn add_order(
  name: Str,
  cases: Cases,
  cut: Str = "Lomo",
  use_by: Int? = none,
  case_kg: CaseWeight = 10,
  cutoff: Moment? = none,
  least: Cases = 0,
  most: Cases = 100,
  id: Str? = none,
) {
  day = name[1..].cut('-').0.to_int() else panic("an order's name has its day")
  order = Order {
    id: id else name,
    version: 1,
    cut,
    delivery: january(day),
    use_by: january(use_by else day),
    cutoff: cutoff else (if day == 7 { midnight(january(7)) + 12h } else { eve_of(day) }),
    case_kg,
    cases,
  }

  Peers.add(if name.starts_with("A") { "first" } else { "second" }, order, least, most)
}

// Returns each call that this butcher got, however many attempts it took.
pub fn calls_to(butcher: Str) -> List<Text> {
  attempts = Peers.attempts.filter(attempt => attempt.entry.butcher == butcher)
  Set.of(attempts.map(attempt => "{attempt.entry.order.id} for {attempt.asked.cases}")).keys()
}

// ## What a run does

// The run exits with 2 and this message, and neither prints a report nor calls a butcher.
pub fn expect_refusal(message: Str) {
  since = checkpoint()
  run = run_command("kitchen")
  expect since.outgoing_calls("PUT").is_empty() and since.outgoing_calls("GET").is_empty()
  expect run == CommandResult { exit_code: 2, stderr: "standing-orders: {message}\n" }
}

pub fn stale_count(saved: Date) -> Text {
  "stock.csv: it was last saved on {saved}. Save today's count, and run this again"
}

// The run exits with 3, and each section that's given has just these rows. Returns the report.
// The rows are in alphabetical order and have single spaces, and an amendment's is cut down to
// "A8 asked for 1 case".
pub fn expect_trouble(
  asked: [Str]? = none,
  deliveries: [Str]? = none,
  unconfirmed: [Str]? = none,
  lacking: [Str]? = none,
  command: Str = "kitchen",
) -> Text {
  run = run_command(command)
  expect run.exit_code == 3
  if asked is some(rows) {
    printed = plain_report.rows_under("Amendments", run.stdout).map(row => {
      row.cut_text(" butcher ").1?.cut_text(" in place of").0 else panic("a row names its butcher")
    })

    expect printed.sorted().join("\n") == rows.join("\n")
  }

  for (heading, expected) in [
    ("Confirmed deliveries", deliveries),
    ("Not confirmed", unconfirmed),
    ("May run out", lacking),
  ] {
    if expected is some(rows) {
      expect plain_report.rows_under(heading, run.stdout).join("\n") == rows.join("\n")
    }
  }

  run.stdout
}

// ## Stories that several files begin with

// Friday needs 50 kg, and 20 kg are on order. The first butcher has one more case to give.
pub fn with_busy_friday(story: fn()) {
  with_thursday("2027-01-08,100", () => {
    add_order("A8", 1, most: 2)
    add_order("B8", 1)
    Peers.cases_needed = 5
    story()
  })
}

// Leaves the first butcher's increase on its way, after a run that got no answer.
pub fn with_held_increase(story: fn()) {
  with_busy_friday(() => {
    Peers.entries[0].trouble = :holds
    expect run_command("kitchen").exit_code == 3 and Peers.cases() == [1, 1]
    story()
  })
}

// On each weekday, 40 guests usually come and 10 walk in.
pub fn with_usual_guests(reservations: Str, story: fn()) {
  with_thursday(reservations, () => {
    write_file("kitchen/usual.csv", usual_sheet())
    story()
  })
}

pub const friday_lowered = "Fri 8 Jan Lomo first butcher A8 3 or the 1 case asked for counted as 1"

// Friday and Saturday need a case each.
pub fn with_two_surpluses(story: fn()) {
  with_thursday("2027-01-08,20\n2027-01-09,20", () => {
    add_order("A8", 3)
    add_order("A9", 0)
    add_order("B8", 0)
    add_order("B9", 3)
    story()
  })
}

pub fn with_unanswered_decrease(story: fn()) {
  with_two_surpluses(() => {
    Peers.silence("first")
    _ = expect_trouble(
      asked: ["A8 asked for 1 case", "B9 asked for 1 case"],
      unconfirmed: [friday_lowered],
      lacking: [],
    )
    expect Peers.cases() == [3, 0, 0, 1]
    story()
  })
}
