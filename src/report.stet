// Writes the report for the kitchen manager.
import time { Date }
import unicode
import zone
import ./kitchen { Cut, Evening }
import ./orders { Amendment, Butcher, Cases, Exchange, Order }
import ./plan { Doubt, Line, Plan }
import ./projection { Kg, Need, Weight }

// A section's rows are sorted by their dates, which come before their cells.
data Row { date: Date, cells: List<Text> }

fn day(date: Date) -> Text { zone.format("%a %-d %b", date.start_of_day()) }

fn kilos(weight: Kg) -> Text { "{weight.text().without_trailing_zeros()} kg" }

fn count(cases: Cases) -> Text { cases.with_noun("case", "cases") }

fn section(title: Str, rows: [Row]) -> Text {
  // It ends with a table that has each row, and no others.
  claim rows.is_empty() or any unicode.format_table(table, _) returned text {
    result.ends_with(text)
      and table.size == rows.size
      and every row in rows { table.has(["  {day(row.date)}"] + row.cells) }
  }

  if rows.is_empty() { return "\n{title}: none\n" }

  cells = rows.sorted_by(row => row.date).map(row => ["  {day(row.date)}"] + row.cells)
  "\n{title}:\n{unicode.format_table(cells, [])}"
}

fn guests_row(evening: Evening) -> Row {
  Row { date: evening.date, cells: ["{evening.booked} booked", "{evening.expected} expected"] }
}

fn order_row(butcher: Butcher, order: Order, take details: List<Text>) -> Row {
  names: List<Text> = [order.cut, "{butcher.name} butcher", order.id]
  Row { date: order.delivery, cells: names + details }
}

fn exchange_row(exchange: Exchange) -> Row {
  amendment = exchange.amendment
  outcome = match exchange.answer {
    :stands(_) if amendment.is_granted(exchange.answer) => "accepted"
    :stands(order) => "it stands at {count(order.cases)}"
    :failed(setback) => "not amended: {setback.reason}"
    :unknown(setback) => "not confirmed: {setback.reason}"
  }

  asked = "asked for {count(amendment.cases)} in place of {amendment.order.cases}"
  order_row(amendment.butcher, amendment.order, [asked, outcome])
}

spec fn tells_of_doubt(row: Row, amendment: Amendment) -> Bool {
  row.date == amendment.order.delivery
    and row.cells.size == 5
    and (row.cells[0], row.cells[2]) == (amendment.order.cut, amendment.order.id)
    and row.cells[1] == "{amendment.butcher.name} butcher"
}

fn unconfirmed_row(doubt: Doubt, first_day: Date) -> Row {
  claim tells_of_doubt(result, doubt.amendment)

  order = doubt.amendment.order
  either = "{order.cases} or the {count(doubt.amendment.cases)} asked for"
  ending = match doubt.counted_as {
    some(cases) => "counted as {cases}"
    none => if order.delivery < first_day { "before the plan" } else { "after the plan" }
  }

  order_row(doubt.amendment.butcher, order, [either, ending])
}

fn unconfirmed_rows(plan: Plan) -> List<Row> {
  // Each doubt has a row, and nothing else has.
  claim result.size == plan.doubts().size
  claim every at, doubt in plan.doubts() { tells_of_doubt(result[at], doubt.amendment) }

  plan.doubts().map(doubt => unconfirmed_row(doubt, plan.first_day))
}

spec fn is_confirmed(line: Line) -> Bool {
  line.order.cases > 0 and line.unconfirmed is none and not line.is_gone
}

// Returns none unless the butcher has confirmed that something is coming.
fn delivery_row(line: Line, now: Moment, remark: Str = "") -> Row? {
  claim (result is not none) == is_confirmed(line)
  claim if result is some(row) {
    order = line.order
    row.date == order.delivery
      and row.cells.size == 6
      and (row.cells[0], row.cells[2]) == (order.cut, order.id)
      and row.cells[1] == "{line.butcher.name} butcher"
      and row.cells[3] == "{count(order.cases)} of {kilos(order.case_kg)}"
      and row.cells[4] == "use by {day(order.use_by)}"
  }

  order = line.order
  if order.cases == 0 or line.unconfirmed is not none or line.is_gone { return none }

  order_row(line.butcher, order, [
    "{count(order.cases)} of {kilos(order.case_kg)}",
    "use by {day(order.use_by)}",
    if order.is_open(now) { "open{remark}" } else { "fixed{remark}" },
  ])
}

fn delivery_rows(plan: Plan, now: Moment) -> List<Row> {
  claim result.size
    == plan.supplies.sum(supply => supply.lines.count(line => is_confirmed(line)))
      + plan.off_menu.count(line => is_confirmed(line))
  claim every line in plan.off_menu {
    if delivery_row(line, now, ", not on the menu") is some(row) { result.has(row) }
  }

  claim every supply in plan.supplies {
    every line in supply.lines {
      if delivery_row(line, now) is some(row) { result.has(row) }
    }
  }

  plan.supplies.flat_map(supply => supply.lines.filter_map(line => delivery_row(line, now)))
    + plan.off_menu.filter_map(line => delivery_row(line, now, ", not on the menu"))
}

spec fn tells_of(row: Row, cut: Cut, need: Need, shortfall: Weight) -> Bool {
  row.date == need.date
    and row.cells.size == 2
    and row.cells[0] == cut.name
    and row.cells[1] == "lacks {kilos(shortfall)} of {kilos(need.weight)}"
}

fn shortfall_rows(plan: Plan) -> List<Row> {
  // Each shortfall has a row, however small it is.
  claim every supply in plan.supplies {
    every at, shortfall in supply.outlook().shortfalls {
      shortfall == 0
        or any row in result { tells_of(row, supply.cut, supply.cut.needs[at], shortfall) }
    }
  }

  claim result.is_empty() == not plan.may_run_out()

  var rows = List<Row>()
  for supply in plan.supplies {
    for at, shortfall in supply.outlook().shortfalls {
      if shortfall == 0 { continue }
      need = supply.cut.needs[at]
      lack = "lacks {kilos(shortfall)} of {kilos(need.weight)}"
      rows.push(Row { date: need.date, cells: [supply.cut.name, lack] })
    }
  }

  rows
}

fn waste_rows(plan: Plan) -> List<Row> {
  var rows = List<Row>()
  for supply in plan.supplies {
    var by_date = Map<Date, Kg>()
    for lot in supply.outlook().waste_through(plan.last_day) {
      by_date.get_or_insert(lot.use_by, 0) += lot.weight
    }

    for date, weight in by_date {
      state = if date < plan.first_day { "already expired" } else { "left at its use-by date" }
      rows.push(Row { date, cells: [supply.cut.name, "{kilos(weight)} {state}"] })
    }
  }

  rows
}

pub fn write(plan: Plan, exchanges: [Exchange], now: Moment) -> Text {
  claim if plan.evenings is some(evenings) {
    result.contains(section("Guests", evenings.map(guests_row)))
  }

  claim result.contains(section("Confirmed deliveries", delivery_rows(plan, now)))
  claim result.contains(section("May run out", shortfall_rows(plan)))
  claim unconfirmed_rows(plan).is_empty()
    or result.contains(section("Not confirmed", unconfirmed_rows(plan)))

  unconfirmed = unconfirmed_rows(plan)
  "Plan for {day(plan.first_day)} to {day(plan.last_day)}\n"
    + (if plan.evenings is some(evenings) {
      section("Guests", evenings.map(guests_row))
    } else {
      ""
    })
    + section("Amendments", exchanges.map(exchange_row))
    + section("Confirmed deliveries", delivery_rows(plan, now))
    + (if unconfirmed.is_empty() { "" } else { section("Not confirmed", unconfirmed) })
    + section("May run out", shortfall_rows(plan))
    + section("May go to waste", waste_rows(plan))
}
