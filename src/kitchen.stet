// Works out from the kitchen's sheets what each cut has in stock and needs each evening.
part usual

import csv
import text_search
import time { Date }
import unicode
import ./projection { Kg, Lot, Need }
import ./sheet { SheetError, read_rows }

pub type Days = Int where 1 <= it <= 31

// These ranges are far beyond any restaurant, so a number outside them is a slip of the keyboard.
type Guests = Int where 0 <= it <= 100_000
type PortionGrams = Int where 1 <= it <= 10_000
type Portions = Decimal(3)
type PortionsPerGuest = Portions where 0 <= it <= 100
type StockWeight = Kg where 0 <= it <= 1_000_000

data MenuRow is csv.Csv {
  cut: Text,
  portion_grams: PortionGrams,
  portions_per_guest: PortionsPerGuest,
}

data ReservationRow is csv.Csv { date: Date, guests: Guests }
data StockRow is csv.Csv { cut: Text, kg: StockWeight, use_by: Date }

// The texts of the sheets, and when stock.csv was last saved. The folder needn't have a usual.csv.
pub data Sheets {
  menu: Text,
  reservations: Text,
  stock: Text,
  stock_saved: Moment,
  usual: Text? = none,
}

// Every standing order comes again within this many days.
const days_between_orders = 7

// `later_needs` has the seven evenings after the plan. Without usual.csv their guests aren't known,
// and it's none.
pub data Cut { name: Text, stock: List<Lot>, needs: List<Need>, later_needs: List<Need>? = none }

// Each cut has a need for every evening from `first_day` through `last_day`. `evenings` has their
// guests, and is none without usual.csv.
pub data Kitchen {
  first_day: Date,
  last_day: Date,
  cuts: List<Cut>,
  evenings: List<Evening>? = none,
}

pub fn Kitchen.has_day(self, date: Date) -> Bool { @first_day <= date <= @last_day }

// Argentina is three hours behind UTC all year.
const behind_utc = 3h

pub fn date_in_buenos_aires(now: Moment) -> Date { time.date(now - behind_utc) }

// Two names are the same cut if their keys are equal, as those of "Vacío" and "VACIO " are.
pub fn cut_key(name: Str) -> Text { text_search.fold(unicode.name_key(name)) }

// No two cuts have the same key, so an order can't belong to more than one.
pub spec fn Kitchen.has_distinct_cuts(self) -> Bool { @cuts.all_distinct(cut => cut_key(cut.name)) }

// The guests to feed on each evening of the plan. Only with usual.csv is there any more to tell:
// how each evening's number came about, and who will come on the seven evenings after the plan.
data Forecast {
  guests: List<Int>,
  evenings: List<Evening>? = none,
  later_guests: List<Int>? = none,
}

// Returns the booked guests of each evening, through the last of these days that has a row.
fn guests_by_evening(rows: [ReservationRow], today: Date, days: Size) -> List<Int> {
  // An evening is counted just when it, or a later one of these days, has a row.
  claim every at in 0..days {
    (at < result.size) == any row in rows { at <= time.days_between(today, row.date) < days }
  }

  // No other evening is counted, and each has the guests of its own rows.
  claim result.size <= days
  claim every at, guests in result {
    guests == rows.sum(row => if time.days_between(today, row.date) == at { row.guests } else { 0 })
  }

  var guests = List<Int>()
  for row in rows {
    offset = time.days_between(today, row.date)
    if not (0 <= offset < days) { continue }
    guests.grow_to(offset + 1, 0)
    guests[offset] += row.guests
  }

  guests
}

// Without usual.csv, the plan ends with the last of the days asked for that has a row, since taking
// the days beyond it for empty ones would cancel their orders.
fn booked_forecast(bookings: [ReservationRow], today: Date, days: Days) -> Forecast {
  guests = guests_by_evening(bookings, today, days)
  if guests.is_empty() {
    reason = "it has no row for the days from {today} to {day_after(today, days - 1)}"
    fail SheetError { file: "reservations.csv", reason }
  }

  Forecast { guests }
}

// With usual.csv, the plan has each of the days asked for.
fn usual_forecast(usual: Usual, bookings: [ReservationRow], today: Date, days: Days) -> Forecast {
  evenings = expected_evenings(usual, bookings, today, days + days_between_orders)
  Forecast {
    guests: evenings[..days].map(evening => evening.expected),
    evenings: copy evenings[..days],
    later_guests: evenings[days..].map(evening => evening.expected),
  }
}

// Part of a portion can't be served, so an evening's portions are rounded up.
fn MenuRow.weight_for(self, guests: Int) -> Kg {
  portions = (@portions_per_guest * guests).to_int(:ceiling)
  Kg.units(portions * @portion_grams)
}

fn day_after(today: Date, offset: Int) -> Date {
  today.plus_days(offset) else panic("the days asked for end before the year 10000")
}

// The evenings run on from this day, and each has its guests' meat, and less than a portion more.
spec fn MenuRow.feeds(self, needs: [Need], first_day: Int, guests: [Int]) -> Bool {
  needs.size == guests.size and every at, need in needs {
    spare = need.weight.units * 1000 - @portions_per_guest.units * guests[at] * @portion_grams
    need.date.day_number() == first_day + at and 0 <= spare < @portion_grams * 1000
  }
}

// Returns what these guests will eat, on one evening after another from `first_day` on.
fn MenuRow.needs(self, first_day: Date, guests: [Int]) -> List<Need> {
  claim @feeds(result, first_day.day_number(), guests)

  List.filled_by(guests.size, offset => Need {
    date: day_after(first_day, offset),
    weight: @weight_for(guests[offset]),
  })
}

// The cut's needs are those of its row of the menu, for these guests and then for the later ones.
spec fn Cut.is_for(
  self,
  menu: [MenuRow],
  today: Date,
  guests: [Int],
  later_guests: [Int]?,
) -> Bool {
  any row in menu {
    row.cut == @name and row.feeds(@needs, today.day_number(), guests) and match later_guests {
      some(later) =>
        @later_needs is some(needs) and row.feeds(needs, today.day_number() + guests.size, later)
      none => @later_needs is none
    }
  }
}

// Returns the cuts by their keys, with no stock yet.
fn read_menu(text: Str, today: Date, forecast: Forecast) -> Map<Text, Cut> {
  claim if succeeds {
    every key, cut in result { key == cut_key(cut.name) }
  }

  claim if succeeds {
    last read_rows<MenuRow> returned menu and every _, cut in result {
      cut.is_for(menu, today, forecast.guests, forecast.later_guests)
    }
  }

  file = "menu.csv"
  after_plan = day_after(today, forecast.guests.size)
  var cuts = Map<Text, Cut>()
  for row in read_rows<MenuRow>(file, text) {
    key = cut_key(row.cut)
    if key.is_empty() { fail SheetError { file, reason: "a cut has no name" } }
    if cuts.has(key) {
      fail SheetError { file, reason: "\"{row.cut}\" is listed twice" }
    }

    cuts[key] = Cut {
      name: row.cut,
      stock: [],
      needs: row.needs(today, forecast.guests),
      later_needs: forecast.later_guests.map(guests => row.needs(after_plan, guests)),
    }
  }

  if cuts.is_empty() { fail SheetError { file, reason: "it lists no cuts" } }
  cuts
}

// An earlier day's count has meat that has since been eaten, and lacks what has been delivered.
fn check_count_is_fresh(saved: Moment, today: Date) {
  claim succeeds == (saved >= today.start_of_day() + 3h)

  if saved < today.start_of_day() + behind_utc {
    day = date_in_buenos_aires(saved)
    reason = "it was last saved on {day}. Save today's count, and run this again"
    fail SheetError { file: "stock.csv", reason }
  }
}

// Plans `days` evenings, beginning with today's. Without usual.csv, it may plan fewer.
pub fn read(sheets: Sheets, today: Date, days: Days) -> Kitchen {
  claim if succeeds { result.has_distinct_cuts() }
  claim if succeeds {
    result.first_day == today and sheets.stock_saved >= today.start_of_day() + 3h
  }

  // With usual.csv, every cut is planned for the expected guests of each of the days asked for, and
  // of the seven evenings after them.
  claim if succeeds and sheets.usual is not none {
    last read_usual returned usual
      and last read_rows<ReservationRow> returned bookings
      and last read_rows<MenuRow> returned menu
      and last expected_evenings(by_usual, by_bookings, from, count) returned evenings
      and (by_usual, by_bookings, from, count) == (usual, bookings, today, days + 7)
      and result.evenings is some(planned)
      and planned == evenings[..days]
      and time.days_between(today, result.last_day) == days - 1
      and every cut in result.cuts {
        cut.is_for(
          menu,
          today,
          evenings[..days].map(evening => evening.expected),
          evenings[days..].map(evening => evening.expected),
        )
      }
  }

  claim if succeeds and sheets.usual is none {
    result.evenings is none and result.cuts.all(cut => cut.later_needs is none)
  }

  check_count_is_fresh(sheets.stock_saved, today)
  bookings = read_rows<ReservationRow>("reservations.csv", sheets.reservations, date_column: "date")
  forecast = match sheets.usual {
    some(text) => usual_forecast(read_usual(text), bookings, today, days)
    none => booked_forecast(bookings, today, days)
  }

  var cuts = read_menu(sheets.menu, today, forecast)

  file = "stock.csv"
  for row in read_rows<StockRow>(file, sheets.stock, date_column: "use_by") {
    // Skipping a misspelled cut would order meat that's already in the cold room.
    edit cut = cuts.get(cut_key(row.cut))
      else fail SheetError { file, reason: "\"{row.cut}\" isn't in menu.csv" }
    cut.stock.push(Lot { arrives: today, use_by: row.use_by, weight: row.kg })
  }

  last_day = day_after(today, forecast.guests.size - 1)
  Kitchen { first_day: today, last_day, cuts: cuts.values(), evenings: forecast.evenings }
}
