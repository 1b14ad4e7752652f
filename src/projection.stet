// Projects one cut's meat over the coming evenings, to find what will be lacking or left.
import time { Date }

pub type Kg = Decimal(3)
pub type Weight = Kg where it >= 0

// Meat that can be served from the day it arrives through its use-by date.
pub data Lot { arrives: Date, use_by: Date, weight: Weight }

// What the guests of one evening will eat.
pub data Need { date: Date, weight: Weight }

// `shortfalls` has what each evening lacks, and `left` has what remains of each lot at the end.
pub data Outlook { shortfalls: List<Weight>, left: List<Lot> }

fn Lot.is_good_on(self, date: Date) -> Bool { @arrives <= date <= @use_by }

// Serves one evening from the lots, in their order, and returns what it lacks.
fn serve(edit lots: List<Lot>, need: Need) -> Weight {
  var lacking = need.weight
  for edit lot in lots {
    if not lot.is_good_on(need.date) { continue }
    served = min(lot.weight, lacking)
    lot.weight -= served
    lacking -= served
  }

  lacking
}

// Serves the evenings, which are in order of date. The meat that expires first is served first,
// which feeds as many guests as any other order could.
pub fn project(lots: [Lot], needs: [Need]) -> Outlook {
  var left = lots.sorted_by(lot => lot.use_by)
  var shortfalls = List<Weight>()
  for need in needs { shortfalls.push(serve(edit left, need)) }

  Outlook { shortfalls, left }
}

// Returns the meat that goes uneaten and can't be served after this date.
pub fn Outlook.waste_through(self, date: Date) -> List<Lot> {
  @left.filter(lot => lot.use_by <= date and lot.weight > 0)
}

// Returns how much goes uneaten and can still be served after this date.
pub fn Outlook.kept_after(self, date: Date) -> Kg {
  @left.filter(lot => lot.use_by > date).sum(lot => lot.weight)
}
