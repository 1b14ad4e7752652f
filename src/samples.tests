// Helpers that the tests of several modules share.
import time { Date }
import ./orders { CaseWeight, Cases, Order }
import ./projection { Lot, Need, Weight }

// Few days and small amounts, so that generated values often overlap.
pub type SmallDay = Int where 1 <= it <= 5
pub type SmallAmount = Int where 0 <= it <= 12

// Returns a day of March 2027, the month in which a scenario begins.
pub fn march(day: Int) -> Date { Date.of(2027, 3, day) else panic("March has no such day") }

pub fn january(day: Int) -> Date { Date.of(2027, 1, day) else panic("January has no such day") }

// Returns the moment at which this day begins in Buenos Aires.
pub fn midnight(date: Date) -> Moment { date.start_of_day() + 3h }

// It's 06:00 on March 1 in Buenos Aires, as it is when a scenario begins.
pub fn morning() -> Moment { march(1).start_of_day() + 9h }

// Returns an order of Lomo, whose cutoff is at 18:00 in Buenos Aires on the eve of its delivery.
pub fn lomo(id: Str, delivery: Int, use_by: Int, cases: Cases, case_kg: CaseWeight = 5) -> Order {
  Order {
    id,
    version: 1,
    cut: "Lomo",
    delivery: march(delivery),
    use_by: march(use_by),
    cutoff: march(delivery).start_of_day() - 3h,
    case_kg,
    cases,
  }
}

pub fn asado(id: Str, delivery: Int, use_by: Int, cases: Cases) -> Order {
  Order { ..lomo(id, delivery, use_by, cases), cut: "Asado" }
}

// The first weight is for March 1, and so on.
pub fn evenings(weights: [Weight]) -> List<Need> {
  List.filled_by(weights.size, at => Need { date: march(at + 1), weight: weights[at] })
}

pub fn lot(arrives: Int, use_by: Int, weight: Weight) -> Lot {
  Lot { arrives: march(arrives), use_by: march(use_by), weight }
}

// Returns a usual.csv with the same guests and walk-ins on each weekday, and then any other rows.
pub fn usual_sheet(each_weekday: Str = "40,10", rows: Str = "") -> Text {
  names = ["Monday", "Tuesday", "Wednesday", "Thursday", "Friday", "Saturday", "Sunday"]
  "day,guests,walk_ins\n{names.map(name => "{name},{each_weekday}\n").join("")}{rows}"
}
