// Writes the report for the kitchen manager.
import time { Date }
import unicode
import zone
import ./plan { Line, Plan }
import ./projection { Kg }

// A section's rows are sorted by their dates, which come before their cells.
data Row { date: Date, cells: List<Text> }

fn day(date: Date) -> Text { zone.format("%a %-d %b", date.start_of_day()) }

fn kilos(weight: Kg) -> Text { "{weight.text().without_trailing_zeros()} kg" }

fn section(title: Str, rows: [Row]) -> Text {
  if rows.is_empty() { return "\n{title}: none\n" }

  cells = rows.sorted_by(row => row.date).map(row => ["  {day(row.date)}"] + row.cells)
  "\n{title}:\n{unicode.format_table(cells, [])}"
}

fn order_row(line: Line, take details: List<Text>) -> Row {
  names: List<Text> = [line.order.cut, "{line.butcher.name} butcher", line.order.id]
  Row { date: line.order.delivery, cells: names + details }
}

fn delivery_row(line: Line, now: Moment) -> Row {
  order = line.order
  order_row(line, [
    "{order.cases.with_noun("case", "cases")} of {kilos(order.case_kg)}",
    "use by {day(order.use_by)}",
    if order.is_open(now) { "open" } else { "fixed" },
  ])
}

fn delivery_rows(week: Plan, now: Moment) -> List<Row> {
  var rows = List<Row>()
  for supply in week.supplies {
    for line in supply.lines {
      if line.order.cases > 0 { rows.push(delivery_row(line, now)) }
    }
  }

  for line in week.off_menu {
    if line.order.cases == 0 { continue }
    row = delivery_row(line, now)
    rows.push(Row { ..row, cells: row.cells + ["not on the menu"] })
  }

  rows
}

fn shortfall_rows(week: Plan) -> List<Row> {
  var rows = List<Row>()
  for supply in week.supplies {
    for at, shortfall in supply.outlook().shortfalls {
      if shortfall == 0 { continue }
      need = supply.cut.needs[at]
      lack = "lacks {kilos(shortfall)} of {kilos(need.weight)}"
      rows.push(Row { date: need.date, cells: [supply.cut.name, lack] })
    }
  }

  rows
}

fn waste_rows(week: Plan) -> List<Row> {
  var rows = List<Row>()
  for supply in week.supplies {
    var by_date = Map<Date, Kg>()
    for lot in supply.outlook().waste_through(week.last_day) {
      by_date.get_or_insert(lot.use_by, 0) += lot.weight
    }

    for date, weight in by_date {
      state = if date < week.first_day { "already expired" } else { "left at its use-by date" }
      rows.push(Row { date, cells: [supply.cut.name, "{kilos(weight)} {state}"] })
    }
  }

  rows
}

pub fn write(week: Plan, now: Moment) -> Text {
  "Plan for {day(week.first_day)} to {day(week.last_day)}\n"
    + section("Confirmed deliveries", delivery_rows(week, now))
    + section("May run out", shortfall_rows(week))
    + section("May go to waste", waste_rows(week))
}
