// A slow, plain version of what the report has to say, worked out from the butchers' own books. It
// shares no code with the program.
import ./fake_butchers { Entry }

// Days are those of January 2027, and each plan begins on this one.
pub const today = 7

// A kilo of meat, with the days on which it arrives and expires.
pub data Kilo { arrives: Int, use_by: Int }

fn day_name(day: Int) -> Text {
  "{["Thu", "Fri", "Sat", "Sun", "Mon", "Tue", "Wed"][day % 7]} {day} Jan"
}

fn cases_text(cases: Int) -> Text { "{cases} {if cases == 1 { "case" } else { "cases" }}" }

fn case_kilos(entry: Entry) -> Int { entry.order.case_kg.to_int(:floor) }

// A cut of the menu, with the kilos that each evening needs.
pub data Cut { name: Text, needs: List<Int>, stock: List<Kilo> = [] }

fn Cut.has(self, entry: Entry) -> Bool { entry.order.cut.lower_ascii() == @name.lower_ascii() }

// The kilos that each evening lacks, and those that nobody ate.
pub data Served { lacks: List<Int>, left: List<Kilo> }

// Each kilo that's served is the one that expires first.
pub fn Cut.serve(self, entries: [Entry]) -> Served {
  var kilos = copy @stock
  for entry in entries {
    if not @has(entry) { continue }
    kilo = Kilo { arrives: entry.order.delivery.day, use_by: entry.order.use_by.day }
    kilos.grow_by(entry.order.cases * case_kilos(entry), kilo)
  }

  kilos.sort_by(kilo => kilo.use_by)
  var lacks = copy @needs
  for at, need in @needs {
    for _ in 0..need {
      good = kilos.find_where(kilo => kilo.arrives <= today + at <= kilo.use_by) else break
      _ = kilos.remove(good)
      lacks[at] -= 1
    }
  }

  Served { lacks, left: kilos }
}

// An evening expects its usual guests, or else its booked guests and its walk-ins if they're more.
pub fn expected_guests(usual: Int, walk_ins: Int, booked: Int) -> Int {
  if booked + walk_ins > usual { booked + walk_ins } else { usual }
}

pub fn guests_row(day: Int, booked: Int, expected: Int) -> Text {
  "{day_name(day)} {booked} booked {expected} expected"
}

fn shortfall_rows(cut: Str, needs: [Int], lacks: [Int]) -> List<Text> {
  var rows = List<Text>()
  for at, lack in lacks {
    if lack > 0 {
      rows.push("{day_name(today + at)} {cut} lacks {lack} kg of {needs[at]} kg")
    }
  }

  rows
}

fn waste_rows(cut: Str, last_day: Int, left: [Kilo]) -> List<Text> {
  var rows = List<Text>()
  for day in today..=last_day {
    wasted = left.count(kilo => kilo.use_by == day)
    if wasted > 0 {
      rows.push("{day_name(day)} {cut} {wasted} kg left at its use-by date")
    }
  }

  rows
}

// It's the morning, and only today's deliveries are fixed.
fn delivery_row(entry: Entry, is_on_menu: Bool) -> Text {
  order = entry.order
  "{day_name(order.delivery.day)} {order.cut} {entry.butcher} butcher {order.id} "
    + "{cases_text(order.cases)} of {case_kilos(entry)} kg "
    + "use by {day_name(order.use_by.day)} {if order.delivery.day == today { "fixed" } else { "open" }}"
    + if is_on_menu { "" } else { ", not on the menu" }
}

// The rows under "Confirmed deliveries", "May run out" and "May go to waste", each sorted.
pub data Sections { deliveries: List<Text>, shortfalls: List<Text>, waste: List<Text> }

// Returns what the report has to say, if these are the plan's orders.
pub fn sections_for(menu: [Cut], entries: [Entry]) -> Sections {
  deliveries = entries
    .filter(entry => entry.order.cases > 0)
    .map(entry => delivery_row(entry, is_on_menu: menu.any(cut => cut.has(entry))))
  var shortfalls = List<Text>(), waste = List<Text>()
  for cut in menu {
    served = cut.serve(entries)
    shortfalls.append(shortfall_rows(cut.name, cut.needs, served.lacks))
    waste.append(waste_rows(cut.name, last_day: today + cut.needs.size - 1, left: served.left))
  }

  Sections {
    deliveries: deliveries.sorted(),
    shortfalls: shortfalls.sorted(),
    waste: waste.sorted(),
  }
}

pub fn doubt_row(entry: Entry, asked: Int, last_day: Int) -> Text {
  order = entry.order
  "{day_name(order.delivery.day)} {order.cut} {entry.butcher} butcher {order.id} "
    + "{order.cases} or the {cases_text(asked)} asked for "
    + if order.delivery.day > last_day {
      "after the plan"
    } else {
      "counted as {min(order.cases, asked)}"
    }
}

// Returns the rows under a heading of the real report, sorted, and with single spaces.
pub fn rows_under(heading: Str, report: Str) -> List<Text> {
  section = report.split_text("\n\n").first_where(part => part.starts_with("{heading}:"))
    else panic("the report has no such heading")
  section.lines()[1..].map(row => row.words().list().join(" ")).sorted()
}
