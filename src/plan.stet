// Sets the butchers' orders beside each cut's stock and needs.
import time { Date }
import ./journal { Journal, can_apply }
import ./kitchen { Cut, Evening, Kitchen }
import ./orders { Amendment, Answer, Butcher, Cases, Order }
import ./projection { Kg, Need, Outlook }

// An order, and what this run has learned about it.
pub data Line {
  butcher: Butcher,
  order: Order,
  takes_more: Bool = true,     // The butcher hasn't turned down any part of an increase.
  takes_fewer: Bool = true,    // Nor of a decrease.
  unconfirmed: Cases? = none,  // This total was asked for, and no answer came.
  is_gone: Bool = false,       // The butcher has said that he has no such order.
}

// Returns a line for each order on a butcher's list, marked if the journal has a doubt about it.
pub fn lines_of(butcher: Butcher, listed: [Order], journal: Journal) -> List<Line> {
  claim result.size == listed.size
  claim every at, order in listed {
    line = result[at]
    (line.butcher, line.order) == (butcher, order)
      and line.takes_more
      and not line.is_gone
      and line.unconfirmed == journal.unconfirmed_cases(butcher, order)
      and (line.unconfirmed is none)
        == journal.unsettled.all(doubt => not can_apply(doubt, butcher, order))
  }

  listed.map(order => Line {
    butcher,
    order,
    unconfirmed: journal.unconfirmed_cases(butcher, order),
  })
}

// Returns the cases that will come whether or not an unconfirmed amendment was applied.
fn Line.sure_cases(self) -> Cases {
  if @is_gone { 0 } else { min(@order.cases, @unconfirmed else @order.cases) }
}

// Returns the cases that would come if an unconfirmed amendment had been granted in full. Such an
// increase counts even if its order was then said to be gone, so that it's never ordered twice.
fn Line.asked_cases(self) -> Cases {
  if @unconfirmed is some(asked) and asked > @order.cases { asked } else { @sure_cases() }
}

pub fn Line.amendment(self, cases: Cases) -> Amendment {
  Amendment { butcher: @butcher, order: @order, cases }
}

spec fn Line.has_doubt(self, doubt: Amendment) -> Bool {
  (@butcher, @order) == (doubt.butcher, doubt.order) and @unconfirmed == doubt.cases
}

// Returns the amendment to this order that isn't confirmed, if there is one.
fn Line.doubt(self) -> Amendment? { @amendment(try @unconfirmed) }

// Takes in the butcher's answer to a request for this many cases.
pub fn Line.learn(edit self, cases: Cases, answer: Answer) {
  // The butcher's order is taken whole, with its dates and its case weight.
  claim @butcher == old @butcher
  claim @order == if answer is :stands(order) { order } else { old @order }
  claim @unconfirmed == if answer is :unknown(_) { some(cases) } else { old @unconfirmed }
  claim @is_gone == (old @is_gone or answer.is_gone())

  // An order that fell short isn't asked again, which leaves the rest to the other orders.
  claim if cases > old @order.cases and @order.cases < cases { not @takes_more }

  if not @amendment(cases).is_granted(answer) {
    if cases > @order.cases { @takes_more = false } else { @takes_fewer = false }
  }

  if answer.is_gone() { @is_gone = true }
  match answer {
    :stands(order) => @order = order
    :failed(_) => {}
    :unknown(_) => @unconfirmed = cases
  }
}

// `held_up` has the butchers with whom an earlier run left a doubt about this cut, for any day.
pub data Supply { cut: Cut, last_day: Date, lines: List<Line>, held_up: List<Butcher> = [] }

// `off_menu` has the orders for cuts that the menu doesn't list, which are left as they are.
// `doubts_outside` has the unconfirmed amendments to other days' orders, which feed no evening.
pub data Plan {
  first_day: Date,
  last_day: Date,
  evenings: List<Evening>?,
  supplies: List<Supply>,
  off_menu: List<Line>,
  doubts_outside: List<Amendment>,
}

spec fn is_planned(line: Line, steakhouse: Kitchen) -> Bool {
  line.order.delivery >= steakhouse.first_day and line.order.delivery <= steakhouse.last_day
}

spec fn is_for(line: Line, cut: Cut) -> Bool {
  kitchen.cut_key(line.order.cut) == kitchen.cut_key(cut.name)
}

// Just the butchers who have a doubt about this cut are held up.
spec fn Supply.is_held_up_by(self, unsettled: [Amendment]) -> Bool {
  every butcher: Butcher {
    @held_up.has(butcher) == any doubt in unsettled {
      doubt.butcher == butcher and kitchen.cut_key(doubt.order.cut) == kitchen.cut_key(@cut.name)
    }
  }
}

// It's a doubt about an order that's listed for a day outside the plan, or isn't listed at all.
spec fn is_outside(
  doubt: Amendment,
  steakhouse: Kitchen,
  lines: [Line],
  unsettled: [Amendment],
) -> Bool {
  lines.any(line => not is_planned(line, steakhouse) and line.has_doubt(doubt))
    or (unsettled.has(doubt) and lines.all(line => not can_apply(doubt, line.butcher, line.order)))
}

// Every cut has just its own orders, each as often as it's listed. The rest are off the menu.
pub spec fn Plan.is_made_of(
  self,
  steakhouse: Kitchen,
  lines: [Line],
  unsettled: [Amendment],
) -> Bool {
  @evenings == steakhouse.evenings
    and @supplies.size == steakhouse.cuts.size
    and @off_menu == lines.filter(line => {
      is_planned(line, steakhouse) and not steakhouse.cuts.any(cut => is_for(line, cut))
    })
    and (every doubt: Amendment {
      @doubts_outside.has(doubt) == is_outside(doubt, steakhouse, lines, unsettled)
    })
    and every at, supply in @supplies {
      supply.cut == steakhouse.cuts[at]
        and supply.is_held_up_by(unsettled)
        and supply.last_day == steakhouse.last_day
        and supply.lines == lines.filter(
          line => is_planned(line, steakhouse) and is_for(line, steakhouse.cuts[at])
        )
    }
}

pub spec fn Plan.has_doubt(self, doubt: Amendment) -> Bool {
  @supplies.any(supply => supply.lines.any(line => line.has_doubt(doubt)))
    or @off_menu.any(line => line.has_doubt(doubt))
    or @doubts_outside.has(doubt)
}

pub proof fn no_doubt_is_left_out(
  plan: Plan,
  steakhouse: Kitchen,
  lines: [Line],
  unsettled: [Amendment],
) {
  require plan.is_made_of(steakhouse, lines, unsettled)

  claim every line in lines {
    if line.unconfirmed is some(asked) { plan.has_doubt(line.amendment(asked)) }
  }
}

// Returns the butchers who have a doubt about this cut, whatever its day.
fn butchers_held_up(cut: Cut, unsettled: [Amendment]) -> List<Butcher> {
  key = kitchen.cut_key(cut.name)
  unsettled.filter(doubt => kitchen.cut_key(doubt.order.cut) == key).map(doubt => doubt.butcher)
}

// Returns the doubts that none of the plan's lines carries, with the first butcher's first. Their
// orders aren't listed, unless a butcher has listed more days than he was asked for.
fn doubts_outside(steakhouse: Kitchen, lines: [Line], unsettled: [Amendment]) -> List<Amendment> {
  claim every doubt: Amendment {
    result.has(doubt) == is_outside(doubt, steakhouse, lines, unsettled)
  }

  listed = lines
    .filter(line => not steakhouse.has_day(line.order.delivery))
    .filter_map(line => line.doubt())
  unlisted =
    unsettled.filter(doubt => lines.all(line => not doubt.is_for(line.butcher, line.order)))
  (listed + unlisted).sorted_by(doubt => Int(doubt.butcher))
}

// Counts no delivery after the last day, and none before the first, since those are in the stock.
// `unsettled` has the doubts that earlier runs have left.
pub fn Plan.new(steakhouse: Kitchen, lines: [Line], unsettled: [Amendment]) -> Plan {
  proved require steakhouse.has_distinct_cuts()
  claim result.is_made_of(steakhouse, lines, unsettled)

  var supplies = Map.of(
    steakhouse.cuts,
    cut => (kitchen.cut_key(cut.name), Supply { cut, last_day: steakhouse.last_day, lines: [] }),
  )
  var off_menu = List<Line>()
  for done, line in lines {
    invariant supplies.keys() == steakhouse.cuts.map(cut => kitchen.cut_key(cut.name))
    invariant off_menu == lines[..done].filter(other => {
      is_planned(other, steakhouse) and not steakhouse.cuts.any(cut => is_for(other, cut))
    })

    invariant every cut in steakhouse.cuts {
      supplies.get(kitchen.cut_key(cut.name)) is some(supply)
        and supply.cut == cut
        and supply.last_day == steakhouse.last_day
        and supply.lines
          == lines[..done].filter(other => is_planned(other, steakhouse) and is_for(other, cut))
    }

    if not steakhouse.has_day(line.order.delivery) { continue }
    if edit supplies.get(kitchen.cut_key(line.order.cut)) is some(supply) {
      supply.lines.push(line)
    } else {
      off_menu.push(line)
    }
  }

  Plan {
    first_day: steakhouse.first_day,
    last_day: steakhouse.last_day,
    evenings: steakhouse.evenings,
    supplies: supplies.values()
      .map(supply => Supply { ..supply, held_up: butchers_held_up(supply.cut, unsettled) }),
    off_menu,
    doubts_outside: doubts_outside(steakhouse, lines, unsettled),
  }
}

// Returns the cases that can be counted on, for each line.
pub fn Supply.sure_cases(self) -> List<Cases> {
  claim result.size == @lines.size
  claim every at, line in @lines {
    if line.is_gone {
      result[at] == 0
    } else if line.unconfirmed is some(asked) {
      result[at] == min(asked, line.order.cases)
    } else {
      result[at] == line.order.cases
    }
  }

  @lines.map(line => line.sure_cases())
}

// Returns the cases that an increase is worked out from, for each line.
pub fn Supply.asked_cases(self) -> List<Cases> {
  claim result.size == @lines.size
  claim every at, line in @lines {
    if line.is_gone and not (line.unconfirmed is some(asked) and asked > line.order.cases) {
      result[at] == 0
    } else {
      result[at] == (line.unconfirmed else line.order.cases)
    }
  }

  @lines.map(line => line.asked_cases())
}

spec fn ordered_weight(lines: [Line], cases: [Cases], date: Date) -> Kg {
  range_list(0, min(lines.size, cases.size)).sum(at => {
    order = lines[at].order
    if order.delivery <= date and date <= order.use_by { order.case_kg * cases[at] } else { 0 }
  })
}

spec fn unexpired_ordered_weight(lines: [Line], cases: [Cases], date: Date) -> Kg {
  range_list(0, min(lines.size, cases.size)).sum(at => {
    if date <= lines[at].order.use_by { lines[at].order.case_kg * cases[at] } else { 0 }
  })
}

// Projects the cut as if each line had the cases at its position.
pub fn Supply.outlook_with(self, cases: [Cases]) -> Outlook {
  require cases.size == @lines.size

  // An order only feeds the evenings from its delivery through its use-by date.
  claim result.shortfalls.size == @cut.needs.size
  claim every at, need in @cut.needs {
    result.shortfalls[at]
      >= need.weight
        - projection.good_weight(@cut.stock, need.date)
        - ordered_weight(@lines, cases, need.date)
  }

  // From any day on, the evenings share the stock and the orders that haven't expired by then.
  claim every date: Date {
    projection.served_from(@cut.needs, result.shortfalls, date)
      <= projection.unexpired_weight(@cut.stock, date)
        + unexpired_ordered_weight(@lines, cases, date)
  }

  var lots = copy @cut.stock
  for at, line in @lines {
    invariant every date: Date {
      projection.good_weight(lots, date)
        == projection.good_weight(@cut.stock, date) + ordered_weight(@lines[..at], cases, date)
    }

    invariant every date: Date {
      projection.unexpired_weight(lots, date)
        == projection.unexpired_weight(@cut.stock, date)
          + unexpired_ordered_weight(@lines[..at], cases, date)
    }

    lots.push(line.order.lot(cases[at]))
  }

  projection.project(lots, @cut.needs)
}

pub fn Supply.outlook(self) -> Outlook { @outlook_with(@sure_cases()) }

// Serves the evenings after the plan from what the plan's own leave. A delivery that a butcher's
// reply has moved past the plan's end isn't counted, just as if it had been listed for that day.
pub fn Supply.later_outlook(self, planned: Outlook, later_needs: [Need]) -> Outlook {
  spec left = planned.left.filter(lot => lot.arrives <= @last_day)

  // No meat that's left is held back from them, or it would look as if it could be canceled.
  claim result == projection.project(left, later_needs)

  // They only get meat that was there by the plan's end, and none that has expired.
  claim result.shortfalls.size == later_needs.size
  claim every at, need in later_needs {
    result.shortfalls[at] >= need.weight - projection.good_weight(left, need.date)
  }

  claim every date: Date {
    projection.served_from(later_needs, result.shortfalls, date)
      <= projection.unexpired_weight(left, date)
  }

  projection.project(planned.left.filter(lot => lot.arrives <= @last_day), later_needs)
}

// One of this butcher's amendments to the cut isn't confirmed.
pub fn Supply.is_waiting_for(self, butcher: Butcher) -> Bool {
  @held_up.has(butcher)
    or @lines.any(line => line.butcher == butcher and line.unconfirmed is not none)
}

// An amendment that isn't confirmed, and the cases that the plan counts on in spite of it.
// `counted_as` is none if the delivery is outside the plan.
pub data Doubt { amendment: Amendment, counted_as: Cases? }

// Returns every doubt, whatever its cut or its day. The report and the exit code both go by these.
pub fn Plan.doubts(self) -> List<Doubt> {
  claim every amendment: Amendment {
    result.any(doubt => doubt.amendment == amendment) == @has_doubt(amendment)
  }

  lines = @supplies.flat_map(supply => supply.lines) + @off_menu
  lines.filter_map(line => Doubt { amendment: try line.doubt(), counted_as: line.sure_cases() })
    + @doubts_outside.map(amendment => Doubt { amendment, counted_as: none })
}

pub fn Plan.may_run_out(self) -> Bool {
  claim result == any supply in @supplies {
    any shortfall in supply.outlook().shortfalls { shortfall != 0 }
  }

  // It never gives the all-clear for an evening that needs more than the meat that's sure to be
  // good.
  claim result or every supply in @supplies {
    every need in supply.cut.needs {
      need.weight
        <= projection.good_weight(supply.cut.stock, need.date)
          + ordered_weight(supply.lines, supply.sure_cases(), need.date)
    }
  }

  @supplies.any(supply => supply.outlook().shortfalls.any(shortfall => shortfall > 0))
}
