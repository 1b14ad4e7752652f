// Reads usual.csv, and works out how many guests each evening expects.
part of kitchen

// These are in the order of `Date.weekday`.
table Weekday | english: Str | spanish: Str {
  monday      | "Monday"     | "lunes"
  tuesday     | "Tuesday"    | "martes"
  wednesday   | "Wednesday"  | "miércoles"
  thursday    | "Thursday"   | "jueves"
  friday      | "Friday"     | "viernes"
  saturday    | "Saturday"   | "sábado"
  sunday      | "Sunday"     | "domingo"
}

// A weekday's name is matched as a cut's is, whatever its case or accents.
const weekdays_by_key: Map<Text, Weekday> = Map.of_pairs(
  Weekday.all.map(day => (cut_key(day.english), day))
    + Weekday.all.map(day => (cut_key(day.spanish), day))
)

type UsualDay = weekday(Weekday) | date(Date)

UsualDay is Shown {
  fn text(self) -> Text {
    match self {
      :weekday(weekday) => weekday.english
      :date(date) => "{date}"
    }
  }
}

UsualDay is FromText {
  misfit = "must be a weekday's full name in English or Spanish, or a date such as 2026-01-02"

  fn read(cell: Str) -> UsualDay? {
    if weekdays_by_key.get(cut_key(cell)) is some(weekday) { return :weekday(weekday) }
    :date(try sheet.date_in_cell(cell))
  }
}

// `guests` usually come in all, and `walk_ins` turn up unbooked however many have booked.
data UsualRow is csv.Csv { day: UsualDay, guests: Guests, walk_ins: Guests }

// The rows by their days, among which is every weekday.
type Usual = Map<UsualDay, UsualRow>

fn read_usual(text: Str) -> Usual {
  file = "usual.csv"
  var usual: Usual = Map()
  for row in read_rows<UsualRow>(file, text, date_column: "day") {
    if usual.has(row.day) {
      fail SheetError { file, reason: "{row.day} is listed twice" }
    }

    usual[row.day] = row
  }

  for weekday in Weekday.all {
    if not usual.has(:weekday(weekday)) {
      fail SheetError { file, reason: "it has no row for {weekday.english}" }
    }
  }

  usual
}

// A date's own row replaces its weekday's.
fn usual_on(usual: Usual, date: Date) -> UsualRow {
  claim if usual.get(:date(date)) is some(own) {
    result == own
  } else {
    any weekday: Weekday {
      Int(weekday) + 1 == date.weekday() and usual.get(:weekday(weekday)) == result
    }
  }

  usual.get(:date(date)) else usual[:weekday(Weekday.all[date.weekday() - 1])]
}

pub data Evening { date: Date, booked: Int, expected: Int }

// Returns this many evenings, beginning with today's, whether or not they have any bookings.
fn expected_evenings(
  usual: Usual,
  bookings: [ReservationRow],
  today: Date,
  count: Size,
) -> List<Evening> {
  claim result.size == count
  claim every at, evening in result {
    time.days_between(today, evening.date) == at
      and evening.booked
        == bookings.sum(row => if row.date == evening.date { row.guests } else { 0 })
  }

  // No evening expects fewer than usually come, or than have booked plus its walk-ins, or any more
  // than the larger of the two.
  claim every evening in result {
    if usual_on(usual, evening.date) returns row {
      evening.expected == max(row.guests, evening.booked + row.walk_ins)
    }
  }

  var booked = guests_by_evening(bookings, today, count)
  booked.grow_to(count, 0)
  List.filled_by(count, offset => {
    date = day_after(today, offset)
    row = usual_on(usual, date)
    Evening {
      date,
      booked: booked[offset],
      expected: max(row.guests, booked[offset] + row.walk_ins),
    }
  })
}
