// Projects one cut's meat over the coming evenings, to find what will be lacking or left.
import time { Date }

pub type Kg = Decimal(3)
pub type Weight = Kg where it >= 0

// Meat that can be served from the day it arrives through its use-by date.
pub data Lot { arrives: Date, use_by: Date, weight: Weight }

// What the guests of one evening will eat.
pub data Need { date: Date, weight: Weight }

// `shortfalls` has what each evening lacks, and `left` has what remains of each lot at the end.
pub data Outlook { shortfalls: List<Weight>, left: List<Lot> }

fn Lot.is_good_on(self, date: Date) -> Bool { @arrives <= date <= @use_by }

// Returns the weight of the meat that has arrived by this date, and hasn't expired.
pub spec fn good_weight(lots: [Lot], date: Date) -> Kg {
  lots.sum(lot => if lot.arrives <= date and date <= lot.use_by { lot.weight } else { 0 })
}

// Returns the weight of the meat whose use-by date is this one or later.
pub spec fn unexpired_weight(lots: [Lot], date: Date) -> Kg {
  lots.sum(lot => if date <= lot.use_by { lot.weight } else { 0 })
}

// Returns the weight that's served on the evenings from this date on.
pub spec fn served_from(needs: [Need], shortfalls: [Weight], date: Date) -> Kg {
  range_list(0, min(needs.size, shortfalls.size)).sum(at => {
    if date <= needs[at].date { needs[at].weight - shortfalls[at] } else { 0 }
  })
}

// The lots are the same ones, with no more meat in any of them.
spec fn is_drawn_from(left: [Lot], lots: [Lot]) -> Bool {
  left.size == lots.size and every at, lot in left {
    lot.arrives == lots[at].arrives
      and lot.use_by == lots[at].use_by
      and lot.weight <= lots[at].weight
  }
}

proof fn drawing_adds_nothing(left: [Lot], lots: [Lot], date: Date) {
  require is_drawn_from(left, lots)
  claim good_weight(left, date) <= good_weight(lots, date)

  if left.size > 0 {
    drawing_adds_nothing(left[..left.size - 1], lots[..lots.size - 1], date)
  }
}

// Serves one evening from the lots, in their order, and returns what it lacks.
fn serve(edit lots: List<Lot>, need: Need) -> Weight {
  // An evening gets all that it needs of the meat that's good then, and none of any other meat.
  claim result == max(need.weight - good_weight(old lots, need.date), 0)
  claim is_drawn_from(lots, old lots)
  claim lots.sum(lot => lot.weight) == (old lots).sum(lot => lot.weight) - (need.weight - result)
  claim every at, lot in old lots {
    (lot.arrives <= need.date and need.date <= lot.use_by) or lots[at] == lot
  }

  claim every date: Date {
    unexpired_weight(lots, date) + (if date <= need.date { need.weight - result } else { 0 })
      <= unexpired_weight(old lots, date)
  }

  var lacking = need.weight
  for edit lot in lots {
    if not lot.is_good_on(need.date) { continue }
    served = min(lot.weight, lacking)
    lot.weight -= served
    lacking -= served
  }

  lacking
}

// Serves the evenings, which are in order of date. The meat that expires first is served first,
// which feeds as many guests as any other order could.
pub fn project(lots: [Lot], needs: [Need]) -> Outlook {
  // No evening is fed from meat that has expired, or hasn't arrived.
  claim result.shortfalls.size == needs.size
  claim every at, need in needs {
    need.weight - good_weight(lots, need.date) <= result.shortfalls[at] <= need.weight
  }

  // From any day on, the evenings together get no more than the meat that hasn't expired by then.
  claim every date: Date {
    served_from(needs, result.shortfalls, date) <= unexpired_weight(lots, date)
  }

  // No meat is served twice, and none goes missing.
  claim needs.sum(need => need.weight) - result.shortfalls.sum()
    == lots.sum(lot => lot.weight) - result.left.sum(lot => lot.weight)

  var left = lots.sorted_by(lot => lot.use_by)
  spec sorted = left
  var shortfalls = List<Weight>()
  for at, need in needs {
    // Earlier evenings only take meat away, so what's good tonight is at most what it was at first.
    invariant is_drawn_from(left, sorted)
    invariant shortfalls.size == at
    invariant every done in 0..at {
      needs[done].weight - good_weight(lots, needs[done].date)
        <= shortfalls[done]
        <= needs[done].weight
    }

    invariant needs[..at].sum(done => done.weight) - shortfalls.sum()
      == lots.sum(lot => lot.weight) - left.sum(lot => lot.weight)

    invariant every date: Date {
      served_from(needs, shortfalls, date) + unexpired_weight(left, date)
        <= unexpired_weight(lots, date)
    }

    proof drawing_adds_nothing(left, sorted, need.date)
    shortfalls.push(serve(edit left, need))
  }

  Outlook { shortfalls, left }
}

// Returns the meat that goes uneaten and can't be served after this date.
pub fn Outlook.waste_through(self, date: Date) -> List<Lot> {
  @left.filter(lot => lot.use_by <= date and lot.weight > 0)
}

// Returns how much goes uneaten and can still be served after this date.
pub fn Outlook.kept_after(self, date: Date) -> Kg {
  claim result == @left.sum(lot => if date < lot.use_by { Kg(lot.weight) } else { 0 })

  @left.filter(lot => lot.use_by > date).sum(lot => lot.weight)
}
