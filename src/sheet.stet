// Reads a sheet as a spreadsheet saves it, whatever its encoding, separator and form of dates.
import csv
import time { Date }

pub data SheetError { file: Text, reason: Text }

// ## Encodings

// Windows-1252 has these for the bytes from 0x80 through 0x9f, of which five are unassigned. Any
// other byte is the character with that number.
const windows_1252_extras: List<Char> =
  "€\u{fffd}‚ƒ„…†‡ˆ‰Š‹Œ\u{fffd}Ž\u{fffd}\u{fffd}‘’“”•–—˜™š›œ\u{fffd}žŸ".char_list()

// Excel saves a sheet in Windows-1252 in Argentina, unless it's asked for UTF-8.
pub fn to_text(saved: [u8]) -> Text {
  if saved.utf8() is some(text) { return text }

  var text = ""
  for byte in saved {
    text.push_char(if byte is 0x80..=0x9f { windows_1252_extras[byte - 0x80] } else { Char(byte) })
  }

  text
}

// ## Dates

data DateCell is csv.Csv { date: Date }

// The cell is read as a sheet of its own, so that it may have any form that a column of dates may,
// such as 2027-01-09 00:00:00.
pub fn date_in_cell(cell: Str) -> Date? {
  var sheet = "date\n"
  csv.add_exact_row(edit sheet, [cell], ',')
  rows = csv.decode<DateCell>(sheet, ',') catch _ { return none }
  rows.first()?.date
}

// Reads a date such as 9/1/2027 or 09/01/2027.
fn day_first_date(cell: Str) -> Date? {
  [day, month, year] = cell.split('/').list() else return none
  if day.size > 2 or month.size > 2 or year.size != 4 { return none }
  Date.of(try year.parse_digits(10), try month.parse_digits(10), try day.parse_digits(10))
}

// Rewrites each day/month/year in one column of a sheet with semicolons as year-month-day. The rest
// stays as it is, so that a mistake is still reported with its column and its line.
fn with_year_first(text: Str, column: Str) -> Text {
  var rows = csv.named_reader(text, ';'), changes = List<csv.Change>()
  at = rows.names.find_where(name => name.trim() == column) else return text
  while rows.next() {
    if day_first_date(rows.row[at].trim()) is some(date) {
      changes.push(:set(rows.row_number, at, "{date}"))
    }
  }

  csv.with_changes(text, csv.Writer.for_programs(';'), changes)
}

// ## Separators and rows

const separators: List<csv.Separator> = [',', ';', '\t', '|']

// Returns how many of these columns the header has, if it's split at this separator.
fn columns_found(text: Str, separator: csv.Separator, columns: [Text]) -> Int {
  var rows = csv.reader(text, separator)
  _ = rows.next() catch _ { return 0 }  // The header's quotes don't fit this separator.
  columns.count(column => rows.row.any(name => name.trim() == column))
}

// Notes can mislead a guess from the shape of the rows, so the separators go by how many of the
// sheet's columns they find in its header. The guess only wins a tie.
fn likeliest_separators(text: Str, columns: [Text]) -> List<csv.Separator> {
  guess = csv.guess_separator(text)
  separators.sorted_by(separator => (-columns_found(text, separator, columns), separator != guess))
}

// A spreadsheet that's set up for Argentina saves semicolons, numbers such as 12,5 and dates such
// as 9/1/2027. In any other sheet, the month of such a date may come first, so it's refused.
fn rows_split_at<Row: csv.Csv + Owned>(
  text: Str,
  separator: csv.Separator,
  date_column: Str?,
) -> List<Row> {
  decimal_mark: csv.DecimalMark? = if separator == ';' { :comma } else { none }
  options = csv.RecordOptions { trim_cells: true, decimal_mark }
  if separator == ';' and date_column is some(column) {
    return csv.decode<Row>(with_year_first(text, column), separator, options)
  }

  csv.decode<Row>(text, separator, options)
}

// A sheet is only refused if no separator reads it, and then for its mistake under the likeliest.
pub fn read_rows<Row: csv.Csv + Owned>(
  file: Str,
  text: Str,
  date_column: Str? = none,
) -> List<Row> {
  var mistakes = List<Text>()
  for separator in likeliest_separators(text, csv.column_names<Row>()) {
    rows = rows_split_at<Row>(text, separator, date_column) catch e {
      mistakes.push("{e}")
      continue
    }

    return rows
  }

  fail SheetError { file, reason: mistakes[0] }
}
