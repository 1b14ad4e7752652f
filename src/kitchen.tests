import system
import ./samples { march, midnight, usual_sheet }

const menu_header = "cut,portion_grams,portions_per_guest\n"

fn read_sample(
  menu: Str = "Vacío,400,0.25",
  reservations: Str = "2027-03-02,8",
  stock: Str = "",
  days: Days = 7,
  stock_saved: Moment = midnight(march(2)),
  usual: Str? = none,
) -> Kitchen {
  sheets = Sheets {
    menu: menu_header + menu,
    reservations: "date,guests\n{reservations}",
    stock: "cut,kg,use_by\n{stock}",
    stock_saved,
    usual,
  }

  read(sheets, march(2), days)
}

fn Kitchen.weights(self) -> List<Kg> { @cuts[0].needs.map(need => Kg(need.weight)) }

test "an evening's bookings are added up before its portions are rounded up" {
  kitchen = read_sample(reservations: "2027-03-04,9\n2027-03-02,2\n2027-03-01,50\n2027-03-02,2")
  expect kitchen.weights() == [0.4, 0, 1.2]
  expect kitchen.cuts[0].needs.map(need => need.date) == [march(2), march(3), march(4)]
}

test "the plan ends with the last row of the days that were asked for" {
  expect read_sample(reservations: "2027-03-03,0").last_day == march(3)
  expect read_sample(reservations: "9999-12-31,4\n2027-03-03,4", days: 3).last_day == march(3)
  expect read_sample(reservations: "2027-03-03,4\n2027-03-04,8", days: 2).weights() == [0, 0.4]
}

type Booking { day: DayOfMarch, guests: samples.SmallAmount }
type DayOfMarch = Int where 1 <= it <= 12

fn read_bookings(bookings: [Booking], days: Days, usual: Str? = none) -> Kitchen? {
  reservations = bookings.map(booking => "{march(booking.day)},{booking.guests}").join("\n")
  read_sample(reservations: reservations, days: days, usual: usual) catch SheetError(_) {
    return none
  }
}

// The orders are amended from the Kitchen alone.
test "rows after the days that were asked for change nothing" (bookings: List<Booking>) {
  days = each(1, 2, 7)
  asked_for = bookings.filter(booking => 2 <= booking.day < 2 + days)
  kitchen = read_bookings(bookings, days)
  expect kitchen == read_bookings(asked_for, days)
  expect kitchen?.last_day == asked_for.map(booking => march(booking.day)).max()
}

test "stock goes to its cut, however the name was typed" {
  kitchen = read_sample(menu: "Lomo,300,1\nVacío,400,1", stock: " VACÍO , 2.5, 2027-03-05")
  expect kitchen.cuts[0].stock.is_empty()
  expect kitchen.cuts[1].stock == [Lot { arrives: march(2), use_by: march(5), weight: 2.5 }]
}

test "a sheet may have semicolons and decimal commas, and columns of its own" {
  sheets = Sheets {
    menu: "cut;portion_grams;portions_per_guest\r\nLomo;300;0,5\r\n",
    reservations: "name;date;guests\r\nPérez, Ana;2027-03-02;4\r\n",
    stock: "cut;kg;use_by\r\nLomo;1,500;2027-03-02\r\n",
    stock_saved: midnight(march(2)),
  }

  kitchen = read(sheets, march(2), 7)
  expect kitchen.weights() == [0.6]
  expect kitchen.cuts[0].stock[0].weight == 1.5
}

test "a mistake in a sheet is refused" {
  expect read_sample(menu: "") fails SheetError { file: "menu.csv", reason: "it lists no cuts" }
  expect read_sample(menu: " ,300,1") fails SheetError { reason: "a cut has no name", .. }
  expect read_sample(menu: "Lomo,300,1\nlomo,200,1") fails SheetError { file: "menu.csv", .. }
  expect read_sample(menu: "Lomo,0,1") fails SheetError { file: "menu.csv", .. }
  expect read_sample(reservations: "2027-03-02,-1") fails SheetError {
    file: "reservations.csv",
    ..,
  }

  expect read_sample(stock: "Vasío,1,2027-03-05") fails SheetError { file: "stock.csv", .. }
  expect read_sample(stock: "Vacío,-1,2027-03-05") fails SheetError { file: "stock.csv", .. }
  expect read_sample(stock: "Vacío,1,2027-02-30") fails SheetError { file: "stock.csv", .. }
}

test "last week's reservations aren't taken for an empty restaurant" {
  expect read_sample(reservations: "2027-03-01,40") fails SheetError {
    file: "reservations.csv",
    reason: "it has no row for the days from 2027-03-02 to 2027-03-08",
  }
}

test "a row after the days that were asked for is still checked for mistakes" {
  later = each("2027-06-01,many", "2027-06-01,100001", "2027-06-31,4")
  expect read_sample(reservations: "2027-03-02,8\n{later}") fails SheetError {
    file: "reservations.csv",
    ..,
  }
}

test "the day changes at midnight in Buenos Aires" {
  expect date_in_buenos_aires(midnight(march(2)) - 1ms) == march(1)
  expect date_in_buenos_aires(midnight(march(2))) == march(2)
}

test "a count is read or refused, whatever time the disk gives it" (seconds: Int) {
  saved = system.FileTime.from_seconds(seconds).moment()
  if saved < midnight(march(2)) {
    expect read_sample(stock_saved: saved) fails SheetError { file: "stock.csv", .. }
  } else {
    expect read_sample(stock_saved: saved).first_day == march(2)
  }
}

test "any text is either read or refused" (menu: Text, reservations: Text, stock: Text) {
  _ = read_sample(menu: menu) catch SheetError(_) {}
  _ = read_sample(reservations: reservations) catch SheetError(_) {}
  _ = read_sample(stock: stock) catch SheetError(_) {}
}

// ## The guests who usually come

fn semicolons(sheet: Str) -> Text { sheet.replace(",", ";") }

test "a weekday is named in English or Spanish, whatever its case or accents" {
  names: [Str] = each(
    ["monday", "TUESDAY", " Wednesday ", "Thursday", "fríday", "Saturday", "SunDay"],
    ["lunes", "martes", "miércoles", "jueves", "viernes", "sábado", "domingo"],
    ["LUNES", "Martes", "MIERCOLES", "Jueves", "Viernes", "SA\u{301}BADO", "Domingo"],
  )
  rows = List.filled_by(7, at => "{names[at]},{at},0")
  usual = read_usual("day,guests,walk_ins\n{rows.reversed().join("\n")}")
  expect Weekday.all.map(weekday => Int(usual[:weekday(weekday)].guests)) == [0, 1, 2, 3, 4, 5, 6]
}

fn booked_dates(text: Str) -> List<Date> {
  read_rows<ReservationRow>("reservations.csv", text, date_column: "date").map(row => row.date)
}

test "usual.csv takes just the dates that the reservations do" {
  separator = each(",", ";", "\t")
  cell = each(
    "2027-03-09",
    " 2027-03-09 ",
    "\"2027-03-09\"",
    "2027-03-09 00:00:00",
    "2027-03-09T00:00:00Z",
    "2027-03-09 20:30:00",
    "9/3/2027",
    "09/03/2027",
    "9/3/27",
    "31/2/2027",
    "2027-02-30",
    "2027/3/9",
    "\"2027-03-09\n2027-03-10\"",
    "",
  )
  sheet = usual_sheet(rows: "{cell},4,2").replace(",", separator)
  dates = booked_dates("date,guests\n{cell},4".replace(",", separator)) catch SheetError(_) {
    expect read_usual(sheet) fails SheetError { file: "usual.csv", .. }
    return
  }

  expect read_usual(sheet).keys()[7..] == dates.map(date => UsualDay.date(date))
}

test "one date can't have two rows, by being written in two forms" {
  expect read_usual(
    semicolons(usual_sheet(rows: "9/3/2027,0,0\n2027-03-09,0,0"))
  ) fails SheetError { file: "usual.csv", reason: "2027-03-09 is listed twice" }
}

test "usual guests and walk-ins are whole numbers from 0 to 100,000" {
  expect read_usual(usual_sheet(each("0,100000", "100000,0"))).size == 7
  wrong = each("100001,0", "0,100001", "-1,0", "40.5,0", "40,0.5", "40,", ",10", "40")
  expect read_usual(usual_sheet(wrong)) fails SheetError { file: "usual.csv", .. }
}

test "any usual.csv is either read or refused" (rows: Text) {
  start = each("", usual_sheet(), semicolons(usual_sheet()))
  _ = read_usual(start + rows) catch SheetError(_) {}
}

test "an evening expects its usual guests, or its bookings and walk-ins if those are more" {
  kitchen = read_sample(
    menu: "Lomo,1000,1",
    reservations: "2027-03-03,30\n2027-03-04,11\n2027-03-04,20\n2027-03-05,12",
    days: 6,
    usual: usual_sheet(rows: "2027-03-05,0,0\n2027-03-06,0,0\n2027-03-07,2,5"),
  )
  expect kitchen.weights() == [40, 40, 41, 12, 0, 5]
}

data Habit { guests: samples.SmallAmount, walk_ins: samples.SmallAmount }

// March 1 is a Monday.
test "each evening's meat is for the guests that its own rows lead one to expect" (
  weekdays: [Habit; 7],
  dates: [Habit?; 12],
  bookings: List<Booking>,
  days: Days,
) {
  var sheet = "day,guests,walk_ins\n"
  for at, habit in dates {
    if habit is some(own) { sheet.add("{march(at + 1)},{own.guests},{own.walk_ins}\n") }
  }

  for at, name in ["lunes", "martes", "miércoles", "jueves", "viernes", "sábado", "domingo"] {
    sheet.add("{name},{weekdays[at].guests},{weekdays[at].walk_ins}\n")
  }

  reservations = bookings.map(booking => "{march(booking.day)},{booking.guests}").join("\n")
  kitchen = read_sample(menu: "Lomo,1000,1", reservations: reservations, days: days, usual: sheet)
  expect kitchen.weights().size == days and kitchen.last_day == march(1).plus_days(days)
  evenings = kitchen.evenings else panic("usual.csv gives the evenings' guests")
  later_needs = kitchen.cuts[0].later_needs else panic("usual.csv gives the later evenings' needs")
  expect evenings.size == days and later_needs.size == 7
  for at, need in kitchen.cuts[0].needs + later_needs {
    day = at + 2
    habit = (if day <= 12 { dates[day - 1] } else { none }) else weekdays[(day - 1) % 7]
    booked = bookings.filter(booking => booking.day == day).sum(booking => Int(booking.guests))
    expected = max(habit.guests, booked + habit.walk_ins)
    expect need.date == march(1).plus_days(day - 1) and need.weight == Kg(expected)
    expect at >= days or evenings[at] == Evening { date: need.date, booked, expected }
  }
}

test "rows after the seven evenings that follow the plan change nothing" (bookings: List<Booking>) {
  days = each(1, 2)
  rows = bookings.filter(booking => 2 <= booking.day < 2 + days + 7)
  expect read_bookings(bookings, days, usual_sheet("4,1"))
    == read_bookings(rows, days, usual_sheet("4,1"))
}
