// Sets the butchers' orders beside each cut's stock and needs.
import time { Date }
import ./kitchen { Cut, Evening, Kitchen }
import ./orders { Amendment, Answer, Butcher, Cases, Order }
import ./projection { Kg, Outlook }

// An order, and what this run has learned about it.
pub data Line {
  butcher: Butcher,
  order: Order,
  takes_more: Bool = true,     // The butcher hasn't turned down any part of an increase.
  takes_fewer: Bool = true,    // Nor of a decrease.
  unconfirmed: Cases? = none,  // This total was asked for, and no answer came.
  is_held_up: Bool = false,    // An earlier run left a doubt with this butcher about this cut.
  is_gone: Bool = false,       // The butcher has said that he has no such order.
}

// Returns the cases that will come whether or not an unconfirmed amendment was applied.
pub fn Line.sure_cases(self) -> Cases {
  if @is_gone { 0 } else { min(@order.cases, @unconfirmed else @order.cases) }
}

pub fn Line.amendment(self, cases: Cases) -> Amendment {
  Amendment { butcher: @butcher, order: @order, cases }
}

// Returns the amendment to this order that isn't confirmed, if there is one.
fn Line.doubt(self) -> Amendment? { @amendment(try @unconfirmed) }

// Takes in the butcher's answer to a request for this many cases.
pub fn Line.learn(edit self, cases: Cases, answer: Answer) {
  // The butcher's order is taken whole, with its dates and its case weight.
  claim @butcher == old @butcher and @is_held_up == old @is_held_up
  claim @order == if answer is :stands(order) { order } else { old @order }
  claim @unconfirmed == if answer is :unknown(_) { some(cases) } else { old @unconfirmed }
  claim @is_gone == (old @is_gone or answer.is_gone())

  // An order that fell short isn't asked again, which leaves the rest to the other orders.
  claim if cases > old @order.cases and @order.cases < cases { not @takes_more }

  if not @amendment(cases).is_granted(answer) {
    if cases > @order.cases { @takes_more = false } else { @takes_fewer = false }
  }

  if answer.is_gone() { @is_gone = true }
  match answer {
    :stands(order) => @order = order
    :failed(_) => {}
    :unknown(_) => @unconfirmed = cases
  }
}

pub data Supply { cut: Cut, last_day: Date, lines: List<Line> }

// `off_menu` has the orders for cuts that the menu doesn't list, which are left as they are.
// `doubts_outside` has the unconfirmed orders of other days, which count toward no evening.
pub data Plan {
  first_day: Date,
  last_day: Date,
  evenings: List<Evening>,
  supplies: List<Supply>,
  off_menu: List<Line>,
  doubts_outside: List<Line>,
}

spec fn is_planned(line: Line, steakhouse: Kitchen) -> Bool {
  line.order.delivery >= steakhouse.first_day and line.order.delivery <= steakhouse.last_day
}

spec fn is_for(line: Line, cut: Cut) -> Bool {
  kitchen.cut_key(line.order.cut) == kitchen.cut_key(cut.name)
}

// Every cut has just its own orders, each as often as it's listed. The rest are off the menu.
pub spec fn Plan.is_made_of(self, steakhouse: Kitchen, lines: [Line]) -> Bool {
  @evenings == steakhouse.evenings
    and @supplies.size == steakhouse.cuts.size
    and @off_menu == lines.filter(line => {
      is_planned(line, steakhouse) and not steakhouse.cuts.any(cut => is_for(line, cut))
    })
    and @doubts_outside == lines.filter(line => {
      not is_planned(line, steakhouse) and line.unconfirmed is not none
    })
    and every at, supply in @supplies {
      supply.cut == steakhouse.cuts[at]
        and supply.last_day == steakhouse.last_day
        and supply.lines == lines.filter(
          line => is_planned(line, steakhouse) and is_for(line, steakhouse.cuts[at])
        )
    }
}

pub proof fn no_doubt_is_left_out(plan: Plan, steakhouse: Kitchen, lines: [Line]) {
  require plan.is_made_of(steakhouse, lines)

  claim every line in lines { line.unconfirmed is none or plan.has(line) }
}

// Counts no delivery after the last day, and none before the first, since those are in the stock.
pub fn Plan.new(steakhouse: Kitchen, lines: [Line]) -> Plan {
  proved require steakhouse.has_distinct_cuts()
  claim result.is_made_of(steakhouse, lines)

  var supplies = Map.of(
    steakhouse.cuts,
    cut => (kitchen.cut_key(cut.name), Supply { cut, last_day: steakhouse.last_day, lines: [] }),
  )
  var off_menu = List<Line>()
  for done, line in lines {
    invariant supplies.keys() == steakhouse.cuts.map(cut => kitchen.cut_key(cut.name))
    invariant off_menu == lines[..done].filter(other => {
      is_planned(other, steakhouse) and not steakhouse.cuts.any(cut => is_for(other, cut))
    })

    invariant every cut in steakhouse.cuts {
      supplies.get(kitchen.cut_key(cut.name)) is some(supply)
        and supply.cut == cut
        and supply.last_day == steakhouse.last_day
        and supply.lines
          == lines[..done].filter(other => is_planned(other, steakhouse) and is_for(other, cut))
    }

    if not steakhouse.has_day(line.order.delivery) { continue }
    if edit supplies.get(kitchen.cut_key(line.order.cut)) is some(supply) {
      supply.lines.push(line)
    } else {
      off_menu.push(line)
    }
  }

  Plan {
    first_day: steakhouse.first_day,
    last_day: steakhouse.last_day,
    evenings: steakhouse.evenings,
    supplies: supplies.values(),
    off_menu,
    doubts_outside: lines.filter(line => {
      not steakhouse.has_day(line.order.delivery) and line.unconfirmed is not none
    }),
  }
}

// Returns the cases that can be counted on, for each line.
pub fn Supply.sure_cases(self) -> List<Cases> {
  claim result.size == @lines.size
  claim every at, line in @lines {
    if line.is_gone {
      result[at] == 0
    } else if line.unconfirmed is some(asked) {
      result[at] == min(asked, line.order.cases)
    } else {
      result[at] == line.order.cases
    }
  }

  @lines.map(line => line.sure_cases())
}

spec fn ordered_weight(lines: [Line], cases: [Cases], date: Date) -> Kg {
  range_list(0, min(lines.size, cases.size)).sum(at => {
    order = lines[at].order
    if order.delivery <= date and date <= order.use_by { order.case_kg * cases[at] } else { 0 }
  })
}

spec fn unexpired_ordered_weight(lines: [Line], cases: [Cases], date: Date) -> Kg {
  range_list(0, min(lines.size, cases.size)).sum(at => {
    if date <= lines[at].order.use_by { lines[at].order.case_kg * cases[at] } else { 0 }
  })
}

// Projects the cut as if each line had the cases at its position.
pub fn Supply.outlook_with(self, cases: [Cases]) -> Outlook {
  require cases.size == @lines.size

  // An order only feeds the evenings from its delivery through its use-by date.
  claim result.shortfalls.size == @cut.needs.size
  claim every at, need in @cut.needs {
    result.shortfalls[at]
      >= need.weight
        - projection.good_weight(@cut.stock, need.date)
        - ordered_weight(@lines, cases, need.date)
  }

  // From any day on, the evenings share the stock and the orders that haven't expired by then.
  claim every date: Date {
    projection.served_from(@cut.needs, result.shortfalls, date)
      <= projection.unexpired_weight(@cut.stock, date)
        + unexpired_ordered_weight(@lines, cases, date)
  }

  var lots = copy @cut.stock
  for at, line in @lines {
    invariant every date: Date {
      projection.good_weight(lots, date)
        == projection.good_weight(@cut.stock, date) + ordered_weight(@lines[..at], cases, date)
    }

    invariant every date: Date {
      projection.unexpired_weight(lots, date)
        == projection.unexpired_weight(@cut.stock, date)
          + unexpired_ordered_weight(@lines[..at], cases, date)
    }

    lots.push(line.order.lot(cases[at]))
  }

  projection.project(lots, @cut.needs)
}

pub fn Supply.outlook(self) -> Outlook { @outlook_with(@sure_cases()) }

// Serves the evenings after the plan from what the plan's own leave. A delivery that a butcher's
// reply has moved past the plan's end isn't counted, just as if it had been listed for that day.
pub fn Supply.later_outlook(self, planned: Outlook) -> Outlook {
  spec left = planned.left.filter(lot => lot.arrives <= @last_day)

  // No meat that's left is held back from them, or it would look as if it could be canceled.
  claim result == projection.project(left, @cut.later_needs)

  // They only get meat that was there by the plan's end, and none that has expired.
  claim result.shortfalls.size == @cut.later_needs.size
  claim every at, need in @cut.later_needs {
    result.shortfalls[at] >= need.weight - projection.good_weight(left, need.date)
  }

  claim every date: Date {
    projection.served_from(@cut.later_needs, result.shortfalls, date)
      <= projection.unexpired_weight(left, date)
  }

  projection.project(planned.left.filter(lot => lot.arrives <= @last_day), @cut.later_needs)
}

// One of this butcher's amendments to the cut isn't confirmed.
pub fn Supply.is_waiting_for(self, butcher: Butcher) -> Bool {
  @lines.any(line => line.butcher == butcher and (line.unconfirmed is not none or line.is_held_up))
}

// Returns the cut as it would be if each unconfirmed amendment had been granted in full. Such an
// increase counts even if its order was then said to be gone, so that it's never ordered twice.
pub fn Supply.as_asked(self) -> Supply {
  claim result.cut == @cut and result.last_day == @last_day and result.lines.size == @lines.size
  claim every at, line in @lines {
    result.lines[at] == Line {
      ..line,
      order: Order { ..line.order, cases: line.unconfirmed else line.order.cases },
      is_gone: line.is_gone and not (line.unconfirmed is some(asked) and asked > line.order.cases),
    }
  }

  lines = @lines.map(line => {
    cases = line.unconfirmed else line.order.cases
    is_gone = line.is_gone and cases <= line.order.cases
    Line { ..line, order: Order { ..line.order, cases }, is_gone }
  })

  Supply { ..self, lines }
}

// An amendment that isn't confirmed, and the cases that the plan counts on in spite of it.
// `counted_as` is none if the delivery is outside the plan.
pub data Doubt { amendment: Amendment, counted_as: Cases? }

// Returns every doubt, whatever its cut or its day. The report and the exit code both go by these.
pub fn Plan.doubts(self) -> List<Doubt> {
  claim every line: Line {
    if @has(line) and line.unconfirmed is some(asked) {
      any doubt in result { doubt.amendment == line.amendment(asked) }
    }
  }

  lines = @supplies.flat_map(supply => supply.lines) + @off_menu
  lines.filter_map(line => Doubt { amendment: try line.doubt(), counted_as: line.sure_cases() })
    + @doubts_outside.filter_map(line => Doubt { amendment: try line.doubt(), counted_as: none })
}

pub spec fn Plan.has(self, line: Line) -> Bool {
  @supplies.any(supply => supply.lines.has(line))
    or @off_menu.has(line)
    or @doubts_outside.has(line)
}

pub fn Plan.may_run_out(self) -> Bool {
  claim result == any supply in @supplies {
    any shortfall in supply.outlook().shortfalls { shortfall != 0 }
  }

  // It never gives the all-clear for an evening that needs more than the meat that's sure to be
  // good.
  claim result or every supply in @supplies {
    every need in supply.cut.needs {
      need.weight
        <= projection.good_weight(supply.cut.stock, need.date)
          + ordered_weight(supply.lines, supply.sure_cases(), need.date)
    }
  }

  @supplies.any(supply => supply.outlook().shortfalls.any(shortfall => shortfall > 0))
}
