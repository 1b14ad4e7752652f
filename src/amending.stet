// Asks the butchers for each change that the planner wants, until it wants no more.
import ./butchers { Butchers }
import ./journal { Journal }
import ./orders { Amendment, Answer, Exchange }
import ./plan { Plan }
import ./planner

// A butcher whose clock is behind ours may still apply an amendment this long after its cutoff.
const clock_margin = 1m

// Settles a doubt by asking for the order to stay as it was. Either that uses up the order's
// version, so that the old amendment can't be applied, or it already has been.
fn withdraw(amendment: Amendment, edit sent: Journal, servers: Butchers, now: Moment) {
  claim before Butchers.amend(_, asked, _) {
    asked.butcher == amendment.butcher
      and asked.order == amendment.order
      and asked.cases == amendment.order.cases
  }

  // A withdrawal that fails settles nothing, since the old amendment may still be on its way.
  claim before Journal.settle(_, settled) {
    settled == amendment
      and (now >= amendment.order.cutoff + 1m or Butchers.amend returned :stands(_))
  }

  unchanged = Amendment { ..amendment, cases: amendment.order.cases }
  if now >= amendment.order.cutoff + clock_margin or servers.amend(unchanged, now) is :stands(_) {
    sent.settle(amendment)
  }
}

// Settles what earlier runs left in doubt, as far as it can.
pub fn withdraw_unsettled(edit sent: Journal, servers: Butchers) {
  claim before withdraw(amendment, _, _, _) { (old sent.unsettled).has(amendment) }

  for amendment in copy sent.unsettled { withdraw(amendment, edit sent, servers, Clock.now()) }
}

fn send(amendment: Amendment, edit sent: Journal, servers: Butchers) -> Answer {
  // It's on disk before it's sent, and stays there unless its outcome is known.
  claim before Butchers.amend(_, asked, _) { Journal.record(_, asked) returned _ }
  claim before Journal.settle(_, settled) {
    last Butchers.amend(_, asked, _) returned answer
      and asked == settled
      and answer is not :unknown(_)
  }

  claim if succeeds and result is :unknown(_) { sent.unsettled == old sent.unsettled + [amendment] }

  // It's sent once, and the answer is the butcher's.
  claim Butchers.amend.calls.size <= 1
  claim if succeeds {
    last Butchers.amend(_, asked, _) returned answer and asked == amendment and answer == result
  }

  sent.record(amendment)
  answer = servers.amend(amendment, Clock.now())
  if answer is not :unknown(_) { sent.settle(amendment) }
  answer
}

// This ends because an amendment that's granted either lessens a shortfall or removes cases
// without adding to one, and one that isn't granted rules out asking the same of that order again.
pub fn amend_all(edit week: Plan, edit sent: Journal, servers: Butchers) -> List<Exchange> {
  var exchanges = List<Exchange>()
  for edit supply in week.supplies {
    while planner.next_change(supply, Clock.now()) is some(change) {
      edit line = supply.lines[change.at]
      amendment = line.amendment(change.cases)
      answer = send(amendment, edit sent, servers)
      line.learn(change.cases, answer)
      exchanges.push(Exchange { amendment, answer })
    }
  }

  exchanges
}
