// Decides which of a cut's orders to amend next. It gives one change at a time, because each answer
// from a butcher can alter what's needed of the other orders.
import time { Date }
import ./orders { Butcher, Cases }
import ./plan { Line, Supply }
import ./projection { Kg, Need, Outlook }

// A new total for the line at this position in a Supply.
pub data Change { at: Size, cases: Cases }

// An order is left alone if it's past its cutoff, if it's gone, or while one of its butcher's
// amendments to the cut isn't confirmed.
fn can_amend(supply: Supply, line: Line, now: Moment) -> Bool {
  line.order.is_open(now) and not line.is_gone and not supply.is_waiting_for(line.butcher)
}

fn can_raise(supply: Supply, at: Size, now: Moment) -> Bool {
  supply.lines[at].takes_more and can_amend(supply, supply.lines[at], now)
}

fn can_lower(supply: Supply, at: Size, now: Moment) -> Bool {
  supply.lines[at].takes_fewer and can_amend(supply, supply.lines[at], now)
}

fn has_fallen_short(supply: Supply, butcher: Butcher) -> Bool {
  supply.lines.any(line => line.butcher == butcher and not line.takes_more)
}

fn positions(supply: Supply) -> List<Size> { List.filled_by(supply.lines.size, at => Size(at)) }

fn feeds_as_well(outlook: Outlook, other: Outlook) -> Bool {
  every at, shortfall in outlook.shortfalls { shortfall <= other.shortfalls[at] }
}

// Returns the lines that might make up for a shortfall on this date, with the best first. An order
// that has expired by then comes last, but can still help by sparing meat that keeps longer.
fn lines_to_raise(supply: Supply, date: Date, now: Moment) -> List<Size> {
  positions(supply)
    .filter(at => supply.lines[at].order.delivery <= date and can_raise(supply, at, now))
    .sorted_by(at => {
      line = supply.lines[at]
      age = time.days_between(line.order.delivery, date)
      (line.order.use_by < date, has_fallen_short(supply, line.butcher), age, Int(line.butcher))
    })
}

// Returns the fewest cases from `low` through `high` that are enough, given that `high` is.
fn fewest_cases(low: Cases, high: Cases, is_enough: pure fn(Cases) -> Bool) -> Cases {
  claim result == high or is_enough(result)

  if is_enough(low) { return low }

  var too_few = low, enough = high
  while enough - too_few > 1 {
    middle = (too_few + enough) / 2
    if is_enough(middle) { enough = middle } else { too_few = middle }
  }

  enough
}

fn outlook_after(supply: Supply, cases: [Cases], change: Change) -> Outlook {
  claim result.shortfalls.size == supply.cut.needs.size
  claim result == supply.outlook_with(cases.with_item_at(change.at, change.cases))

  var changed = copy cases
  changed[change.at] = change.cases
  supply.outlook_with(changed)
}

// Takes back the cases above `low` on one line that no evening needs.
fn pare_down(supply: Supply, edit cases: List<Cases>, at: Size, low: Cases) {
  if cases[at] == low { return }

  outlook = supply.outlook_with(cases)
  cases[at] = fewest_cases(low, cases[at], fewer => {
    feeds_as_well(outlook_after(supply, cases, Change { at, cases: fewer }), outlook)
  })
}

// No evening lacks anything with these cases.
spec fn is_covered(supply: Supply, cases: [Cases]) -> Bool {
  supply.outlook_with(cases).shortfalls.all(shortfall => shortfall == 0)
}

// Returns the cases that each line should have in place of `counted`, if every increase is granted.
fn wanted_cases(supply: Supply, counted: [Cases], now: Moment) -> List<Cases> {
  require counted.size == supply.lines.size
  claim if is_covered(supply, counted) { result == counted }

  var cases = copy counted
  for evening, need in supply.cut.needs {
    for at in lines_to_raise(supply, need.date, now) {
      shortfall = supply.outlook_with(cases).shortfalls[evening]
      if shortfall == 0 { break }

      had = cases[at]
      more = shortfall.units.ceil_div(supply.lines[at].order.case_kg.units)
      cases[at] = min(had + more, orders.max_cases)  // The butchers' API takes no more than this.
      pare_down(supply, edit cases, at, had)
    }
  }

  // What's spare in a case that was added for a later evening may cover an earlier one too.
  for at, low in counted { pare_down(supply, edit cases, at, low) }

  cases
}

// Returns the increase whose cutoff comes first, if each line counts as these cases.
fn next_increase(supply: Supply, counted: [Cases], now: Moment) -> Change? {
  claim if result is some(change) {
    change.at < supply.lines.size
      and can_amend(supply, supply.lines[change.at], now)
      and change.cases > supply.lines[change.at].order.cases
  }

  wanted = wanted_cases(supply, counted, now)
  at = try positions(supply)
    .filter(at => wanted[at] > supply.lines[at].order.cases and can_raise(supply, at, now))
    .min_by(at => supply.lines[at].order.cutoff)
  Change { at, cases: wanted[at] }
}

// No order is raised for an evening after the plan, since what those need makes no difference.
pub proof fn later_needs_raise_nothing(supply: Supply, other: Supply, now: Moment) {
  require supply.lines == other.lines and supply.held_up == other.held_up
  require supply.cut.stock == other.cut.stock and supply.cut.needs == other.cut.needs

  claim next_increase(supply, supply.asked_cases(), now)
    == next_increase(other, other.asked_cases(), now)
}

// What a decrease has to leave for the days after the plan.
type Reserve =
  | weight(Kg)  // Their guests aren't known, so all the meat that keeps for them.
  | evenings(List<Need>, Outlook)  // Enough to feed the seven evenings as well as this.

// Returns a decrease that takes nothing from any evening, of the plan or of the seven after it. If
// the later guests aren't known, it takes nothing from the meat that keeps for them.
fn next_decrease(supply: Supply, now: Moment) -> Change? {
  cases = supply.sure_cases()
  outlook = supply.outlook_with(cases)
  reserve: Reserve = match supply.cut.later_needs {
    some(needs) => :evenings(needs, supply.later_outlook(outlook, needs))
    none => :weight(outlook.kept_after(supply.last_day))
  }

  // Lowering the earliest delivery leaves the fresher meat. In a tie, the first butcher's stays.
  by_delivery = positions(supply)
    .sorted_by(at => (supply.lines[at].order.delivery, -Int(supply.lines[at].butcher)))
  for at in by_delivery {
    if not can_lower(supply, at, now) { continue }

    // A reply may have moved this delivery past the plan, where other evenings will rely on it.
    if reserve is :evenings(_, _) and supply.lines[at].order.delivery > supply.last_day { continue }

    fewest = fewest_cases(0, cases[at], fewer => {
      lowered = outlook_after(supply, cases, Change { at, cases: fewer })
      feeds_as_well(lowered, outlook) and match reserve {
        :evenings(needs, before) => feeds_as_well(supply.later_outlook(lowered, needs), before)
        :weight(kept) => lowered.kept_after(supply.last_day) >= kept
      }
    })

    if fewest < cases[at] { return Change { at, cases: fewest } }
  }

  none
}

// Returns none once there's nothing left to ask for.
pub fn next_change(supply: Supply, now: Moment) -> Change? {
  // An order past its cutoff is never changed.
  claim if result is some(change) {
    change.at < supply.lines.size and now < supply.lines[change.at].order.cutoff
  }

  // Nor is one that's gone.
  claim if result is some(change) { not supply.lines[change.at].is_gone }

  // Nothing is asked of a butcher while one of his amendments to the cut is in doubt.
  claim if result is some(change) {
    butcher = supply.lines[change.at].butcher
    not supply.held_up.has(butcher)
      and every line in supply.lines { line.butcher != butcher or line.unconfirmed is none }
  }

  // Once every evening is covered, or would be by what's been asked for and isn't confirmed,
  // nothing more is ordered, however often the command is run.
  claim if result is some(change) and change.cases >= supply.lines[change.at].order.cases {
    result == next_increase(supply, supply.asked_cases(), now)
      and any shortfall in supply.outlook_with(supply.asked_cases()).shortfalls { shortfall > 0 }
  }

  // A decrease leaves no evening with less meat, in the plan or after it. If the later guests
  // aren't known, it leaves as much for the days after the plan.
  claim if result is some(change) and change.cases < supply.lines[change.at].order.cases {
    if outlook_after(supply, supply.sure_cases(), change) returns lowered {
      (every evening, shortfall in supply.outlook().shortfalls {
        lowered.shortfalls[evening] <= shortfall
      })
        and if supply.cut.later_needs is some(needs) {
          every evening, shortfall in supply.later_outlook(supply.outlook(), needs).shortfalls {
            supply.later_outlook(lowered, needs).shortfalls[evening] <= shortfall
          }
        } else {
          lowered.kept_after(supply.last_day) >= supply.outlook().kept_after(supply.last_day)
        }
    }
  }

  // Meat that keeps isn't lowered if it's delivered after the plan.
  claim if result is some(change) and change.cases < supply.lines[change.at].order.cases {
    supply.cut.later_needs is none or supply.lines[change.at].order.delivery <= supply.last_day
  }

  // An increase that got no answer may have been granted, so asking the other butcher for the same
  // meat could add it twice. But it may not have been, so no decrease relies on it.
  next_increase(supply, supply.asked_cases(), now) else next_decrease(supply, now)
}
