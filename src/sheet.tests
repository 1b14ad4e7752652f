import ./samples { SmallAmount, march }

// A row with the columns of reservations.csv.
data Row is csv.Csv { date: Date, guests: Guests }
type Guests = Int where 0 <= it <= 100_000

fn read_dates(text: Str) -> List<Date> {
  read_rows<Row>("reservations.csv", text, date_column: "date").map(row => row.date)
}

type DateForm = year_first | day_first(pads_day: Bool, pads_month: Bool)

fn DateForm.write(self, date: Date) -> Text {
  :day_first(pads_day, pads_month) = self else return "{date}"
  day = Int(date.day).zero_pad(if pads_day { 2 } else { 1 })
  month = Int(date.month).zero_pad(if pads_month { 2 } else { 1 })
  "{day}/{month}/{Int(date.year).zero_pad(4)}"
}

test "a sheet with semicolons may mix the forms of dates, and no other may have the day first" (
  written: List<(Date, DateForm)>,
) {
  separator = each(";", ",", "\t", "|")
  text = "guests{separator}date\r\n"
    + written.map(((date, form)) => "4{separator}{form.write(date)}\r\n").join("")
  if separator == ";" or written.all(((_, form)) => form is :year_first) {
    expect read_dates(text) == written.map(((date, _)) => date)
  } else {
    expect read_dates(text) fails SheetError { .. }
  }
}

test "a date that isn't just day/month/year is refused, with its line" {
  date = each(
    "31/2/2027",
    "29/2/2027",
    "1/13/2027",
    "0/1/2027",
    "09/01/27",
    "9/1/02027",
    "009/1/2027",
    "9/001/2027",
    "+9/1/2027",
    "9/1/-027",
    "9/ 1/2027",
    "/1/2027",
    "9/1",
    "9/1/2027/",
    "2027/1/9",
    "9-1-2027",
  )
  expect read_dates("date;guests\n8/1/2027;4\n\n{date};80") fails SheetError {
    reason: "date: must be a date, such as 2026-01-02, on line 4",
    ..,
  }
}

test "each date stays with its row, past blank rows, quotes and other columns' dates" {
  text = "\u{feff}booked; date ;guests;note\r\n\r\n"
    + "1/2/2027; 2/3/2027 ;4;\"Ana;\r\n5/3/2027\"\r\n;;;\r\n"
    + "9/2/2027;2027-03-03 00:00:00;2;\r\n\r\n"
    + "3/2/2027;\"04/03/2027\";6;"
  expect read_dates(text) == [march(2), march(3), march(4)]
}

table Mark  | text: Str {
  comma     | ","
  semicolon | ";"
  tab       | "\t"
  bar       | "|"
  new_line  | "\n"
  quote     | "\""
  letter    | "a"
  digit     | "4"
}

type DayOfMarch = Int where 1 <= it <= 12
type Booking { day: DayOfMarch, guests: SmallAmount }
type Note = List<Mark>
type Column = Int where 0 <= it <= 2

fn written(note: Note) -> Text { note.map(mark => mark.text).join("") }

test "a column of notes changes nothing, whatever is in it or in its heading" (
  heading: Note,
  rows: List<(Booking, Note)>,
  column: Column,
) {
  separator: csv.Separator = each(',', ';', '\t', '|')
  var text = ""
  add_row(edit text, ["date", "guests"], column, heading, separator)
  for (booking, note) in rows {
    add_row(edit text, ["{march(booking.day)}", "{booking.guests}"], column, note, separator)
  }

  expect read_rows<Row>("reservations.csv", text, date_column: "date")
    == rows.map(((booking, _)) => Row { date: march(booking.day), guests: booking.guests })
}

fn add_row(
  edit text: Text,
  take cells: List<Text>,
  column: Column,
  note: Note,
  separator: csv.Separator,
) {
  cells.insert(column, written(note))
  csv.add_exact_row(edit text, cells, separator)
}

test "a sheet whose notes have commas is refused for the column that it really lacks" {
  expect read_dates("date;gests;a, b, c, d\n8/1/2027;60;a, b, c, d") fails SheetError { reason, .. }
    and reason.starts_with("guests: there's no column")
}

test "a header that has the columns either way is split as its rows are" {
  header = "date,guests,x;date;guests"
  expect read_dates("{header}\n2027-03-02,4,") == [march(2)]
  expect read_dates("{header}\n;3/3/2027;4") == [march(3)]
  expect read_dates("date\t,,,\tguests\n2027-03-01\t,\t0") == [march(1)]
}

test "any text with semicolons is either read or refused" (rows: Text) {
  header = each("date;guests\n", "guests;note;date\n1;;2/3/2027\n", "day;guests\n")
  _ = read_dates(header + rows) catch SheetError(_) {}
}

test "a sheet that's valid UTF-8 is read as it is" (text: Text) { expect to_text(text) == text }

test "any other sheet is read as Windows-1252, from its first byte to its last" {
  expect to_text(concat(["Vac", [0xed], "o, ENTRA", [0xd1], "A"])) == "Vacío, ENTRAÑA"
  expect to_text([0x93, 0x80, 0x96, 0x94]) == "“€–”"  // Latin-1 has none of these.
  expect to_text(concat(["í", [0xf1]])) == "Ã\u{ad}ñ"
}

test "no byte of a sheet is dropped, and its ASCII stays as it is" (saved: List<u8>) {
  letters = to_text(saved + [0xff]).char_list()
  expect letters.size == saved.size + 1
  for at, byte in saved {
    expect if byte < 0x80 { Int(letters[at]) == byte } else { Int(letters[at]) >= 0x80 }
  }
}
