// Asks the butchers for each change that the planner wants, until it wants no more.
import ./butchers { Butchers }
import ./orders { Exchange }
import ./plan { Plan }
import ./planner

// This ends because an amendment that's granted either lessens a shortfall or removes cases
// without adding to one, and one that isn't granted rules out asking the same of that order again.
pub fn amend_all(edit week: Plan, servers: Butchers) -> List<Exchange> {
  var exchanges = List<Exchange>()
  for edit supply in week.supplies {
    while planner.next_change(supply, Clock.now()) is some(change) {
      edit line = supply.lines[change.at]
      amendment = line.amendment(change.cases)
      answer = servers.amend(amendment, Clock.now())
      line.learn(change.cases, answer)
      exchanges.push(Exchange { amendment, answer })
    }
  }

  exchanges
}
