// Settles what earlier runs left in doubt, and then asks the butchers for each change that the
// planner wants, until it wants no more.
import ./butchers { Butchers }
import ./journal { Journal, can_apply }
import ./kitchen { Kitchen }
import ./orders { Amendment, Answer, Butcher, Exchange, Order, Setback }
import ./plan { Line, Plan, Supply }
import ./planner

// A butcher whose clock is behind ours may still apply an amendment this long after its cutoff.
const clock_margin = 1m

// Settles a doubt by asking for the order to stay as it was. Either that uses up the order's
// version, so that the old amendment can't be applied, or it already has been.
fn withdraw(amendment: Amendment, edit journal: Journal, edit servers: Butchers, now: Moment) {
  claim before Butchers.amend(_, asked, _) {
    asked.butcher == amendment.butcher
      and asked.order == amendment.order
      and asked.cases == amendment.order.cases
  }

  // A withdrawal that fails settles nothing, since the old amendment may still be on its way.
  claim before Journal.settle(_, settled) {
    settled == amendment
      and (now >= amendment.order.cutoff + 1m or Butchers.amend returned :stands(_))
  }

  // It's too late for the old amendment to be applied, so there's nothing to ask.
  if now >= amendment.order.cutoff + clock_margin {
    journal.settle(amendment)
    return
  }

  if servers.has_stalled(amendment.butcher) { return }

  answer = servers.amend(Amendment { ..amendment, cases: amendment.order.cases }, now)
  if answer is :stands(_) { journal.settle(amendment) }
}

// Settles what earlier runs left in doubt, as far as it can.
pub fn withdraw_unsettled(edit journal: Journal, edit servers: Butchers) {
  claim before withdraw(amendment, _, _, _) { (old journal.unsettled).has(amendment) }

  for amendment in copy journal.unsettled {
    withdraw(amendment, edit journal, edit servers, Clock.now())
  }
}

// This butcher's list for the plan's days shows that the doubt's order has changed, or has gone.
fn is_seen_over(doubt: Amendment, butcher: Butcher, steakhouse: Kitchen, listed: [Order]) -> Bool {
  // It's never true of an amendment that could be applied to a listed order, or to one that the
  // list doesn't reach.
  claim if result {
    doubt.butcher == butcher
      and listed.all(order => not can_apply(doubt, butcher, order))
      and (steakhouse.first_day <= doubt.order.delivery <= steakhouse.last_day
        or listed.any(order => order.id == doubt.order.id))
  }

  if doubt.butcher != butcher { return false }
  if listed.all(order => order.id != doubt.order.id) {
    return steakhouse.has_day(doubt.order.delivery)
  }

  listed.all(order => order.id != doubt.order.id or order.version != doubt.order.version)
}

// Takes what the list has settled out of the journal, since a shorter plan couldn't see it again.
pub fn settle_listed(
  edit journal: Journal,
  butcher: Butcher,
  steakhouse: Kitchen,
  listed: [Order],
) {
  claim before Journal.settle(_, settled) { is_seen_over(settled, butcher, steakhouse, listed) }
  claim if succeeds {
    every doubt: Amendment {
      journal.unsettled.has(doubt)
        == ((old journal.unsettled).has(doubt)
          and not is_seen_over(doubt, butcher, steakhouse, listed))
    }
  }

  over = journal.unsettled.filter(doubt => is_seen_over(doubt, butcher, steakhouse, listed))
  for at, doubt in over {
    invariant every other: Amendment {
      journal.unsettled.has(other)
        == ((old journal.unsettled).has(other) and not over[..at].has(other))
    }

    journal.settle(doubt)
  }
}

pub data NoList { butcher: Butcher, reason: Text }

// Fetches a butcher's orders for the plan's days, and settles the doubts that they show to be over.
pub fn list_and_settle(
  butcher: Butcher,
  steakhouse: Kitchen,
  edit journal: Journal,
  servers: Butchers,
) -> List<Order> {
  claim before Butchers.list(_, asked, from, to) {
    (asked, from, to) == (butcher, steakhouse.first_day, steakhouse.last_day)
  }

  claim if succeeds { last Butchers.list returned listed and result == listed }

  // The doubts that are left are just those that his own list doesn't show to be over.
  claim if succeeds {
    every doubt: Amendment {
      journal.unsettled.has(doubt)
        == ((old journal.unsettled).has(doubt)
          and not is_seen_over(doubt, butcher, steakhouse, result))
    }
  }

  // So each of his is about a listed order, or about a day outside the plan.
  claim if succeeds {
    every doubt in journal.unsettled {
      doubt.butcher != butcher
        or result.any(order => can_apply(doubt, butcher, order))
        or not (steakhouse.first_day <= doubt.order.delivery <= steakhouse.last_day)
    }
  }

  listed = servers.list(butcher, steakhouse.first_day, steakhouse.last_day) catch e {
    fail NoList { butcher, reason: e.operator_message() }
  }

  settle_listed(edit journal, butcher, steakhouse, listed)
  listed
}

fn send(amendment: Amendment, edit journal: Journal, edit servers: Butchers) -> Answer {
  // It's on disk before it's sent, and stays there unless its outcome is known.
  claim before Butchers.amend(_, asked, _) { Journal.record(_, asked) returned _ }
  claim before Journal.settle(_, settled) {
    last Butchers.amend(_, asked, _) returned answer
      and asked == settled
      and answer is not :unknown(_)
  }

  claim if succeeds and result is :unknown(_) {
    journal.unsettled == old journal.unsettled + [amendment]
  }

  claim if succeeds and result is :stands(order) { order.id == amendment.order.id }

  // It's sent once, and the answer is the butcher's. If it's kept back, it fails and leaves no
  // doubt.
  claim Butchers.amend.calls.size <= 1
  claim if (old servers).has_stalled(amendment.butcher) {
    succeeds and result is :failed(_) and not result.is_gone() and Journal.record never called
  } else if succeeds {
    last Butchers.amend(_, asked, _) returned answer and asked == amendment and answer == result
  }

  if servers.has_stalled(amendment.butcher) {
    return :failed(Setback { reason: "the butcher isn't answering" })
  }

  journal.record(amendment)
  answer = servers.amend(amendment, Clock.now())
  if answer is not :unknown(_) { journal.settle(amendment) }
  answer
}

// It's still the same butcher's order, either as it was listed or as that butcher has answered. A
// doubt from an earlier run is still there, and only his word makes an order gone.
spec fn is_as_given(line: Line, listed: Line, exchanges: [Exchange]) -> Bool {
  is_answer = exchanges.any(exchange => {
    exchange.amendment.butcher == line.butcher and exchange.answer == :stands(line.order)
  })

  was_turned_away = exchanges.any(exchange => {
    (exchange.amendment.butcher, exchange.amendment.order) == (line.butcher, line.order)
      and exchange.answer.is_gone()
  })

  (line.butcher, line.order.id) == (listed.butcher, listed.order.id)
    and (line.order == listed.order or is_answer)
    and (listed.unconfirmed is none or line == listed)
    and (line.is_gone == listed.is_gone or was_turned_away)
}

// These are the amendments that were sent or kept back, each with its answer.
spec fn were_sent(exchanges: [Exchange]) -> Bool {
  (every send(amendment, _, _) returned answer { exchanges.has(Exchange { amendment, answer }) })
    and every exchange in exchanges {
      any send(amendment, _, _) returned answer { exchange == Exchange { amendment, answer } }
    }
}

// The order of an amendment that got no clear answer is marked with the total that was asked for.
spec fn marks_doubt(supply: Supply) -> Bool {
  every send(asked, _, _) returned answer {
    answer is not :unknown(_) or any line in supply.lines {
      (line.butcher, line.order) == (asked.butcher, asked.order) and line.unconfirmed == asked.cases
    }
  }
}

// The order of an amendment that got a 404 is marked as gone.
spec fn marks_gone(supply: Supply) -> Bool {
  every send(asked, _, _) returned answer {
    not answer.is_gone() or any line in supply.lines {
      (line.butcher, line.order) == (asked.butcher, asked.order) and line.is_gone
    }
  }
}

// The cut has the same stock, needs and orders, apart from what these exchanges did to the orders.
spec fn is_cut_amended(supply: Supply, listed: Supply, exchanges: [Exchange]) -> Bool {
  supply.cut == listed.cut
    and supply.held_up == listed.held_up
    and supply.lines.size == listed.lines.size
    and every at, line in supply.lines { is_as_given(line, listed.lines[at], exchanges) }
}

// This ends because an amendment that's granted either lessens a shortfall or removes cases
// without adding to one, and one that isn't granted rules out asking the same of that order again.
fn amend_cut(edit supply: Supply, edit journal: Journal, edit servers: Butchers) -> List<Exchange> {
  // A butcher is asked nothing more once he's left a doubt, in this run or an earlier one.
  claim before send(amendment, _, _) {
    (every send(earlier, _, _) returned answer {
      earlier.butcher != amendment.butcher or answer is not :unknown(_)
    })
      and not (old supply.held_up).has(amendment.butcher)
      and every line in old supply.lines {
        line.butcher != amendment.butcher or line.unconfirmed is none
      }
  }

  // What's sent is the planner's latest change, so the planner's claims are true of it.
  claim before send(amendment, _, _) {
    last planner.next_change(planned, _) returned some(change)
      and amendment.butcher == planned.lines[change.at].butcher
      and amendment.order == planned.lines[change.at].order
      and amendment.cases == change.cases
  }

  claim if succeeds { is_cut_amended(supply, old supply, result) }
  claim if succeeds {
    were_sent(result) and marks_doubt(supply) and marks_gone(supply)
  }

  var exchanges = List<Exchange>()
  while planner.next_change(supply, Clock.now()) is some(change) {
    invariant is_cut_amended(supply, old supply, exchanges)
    invariant were_sent(exchanges) and marks_doubt(supply) and marks_gone(supply)

    edit line = supply.lines[change.at]
    amendment = line.amendment(change.cases)
    answer = send(amendment, edit journal, edit servers)
    line.learn(change.cases, answer)
    exchanges.push(Exchange { amendment, answer })
  }

  exchanges
}

pub spec fn is_amended(plan: Plan, listed: Plan, exchanges: [Exchange]) -> Bool {
  plan.evenings == listed.evenings
    and plan.off_menu == listed.off_menu
    and plan.doubts_outside == listed.doubts_outside
    and plan.supplies.size == listed.supplies.size
    and every at, supply in plan.supplies { is_cut_amended(supply, listed.supplies[at], exchanges) }
}

pub fn amend_all(edit plan: Plan, edit journal: Journal, edit servers: Butchers) -> List<Exchange> {
  claim if succeeds { is_amended(plan, old plan, result) and were_sent(result) }

  var exchanges = List<Exchange>()
  for edit supply in plan.supplies {
    exchanges.append(amend_cut(edit supply, edit journal, edit servers))
  }

  exchanges
}
