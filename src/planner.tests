import ./kitchen { Cut }
import ./orders { Order, Setback }
import ./projection { Kg, Lot, Weight }
import ./samples { SmallAmount, SmallDay, evenings, lomo, lot, march, morning }

fn first(order: Order) -> Line { Line { butcher: :first, order } }
fn second(order: Order) -> Line { Line { butcher: :second, order } }

fn supply_of(needs: [Weight], lines: [Line], stock: [Lot] = []) -> Supply {
  Supply {
    cut: Cut { name: "Lomo", stock, needs: evenings(needs) },
    last_day: march(needs.size),
    lines,
  }
}

fn next(needs: [Weight], lines: [Line], stock: [Lot] = []) -> Change? {
  next_change(supply_of(needs, lines, stock), morning())
}

test "a shortfall is rounded up to whole cases, for all the evenings at once" {
  line = first(lomo("a", 2, 3, cases: 1))
  expect next([0, 5, 0], [line]) is none
  expect next([0, 5, 0.001], [line]) == Change { at: 0, cases: 2 }
  expect next([0, 9, 11], [line]) == Change { at: 0, cases: 4 }
}

test "an order is fixed from the moment of its cutoff" {
  order = lomo("a", 2, 3, cases: 1)
  supply = supply_of([0, 10], [first(order)])
  expect next_change(supply, order.cutoff - 1ms) == Change { at: 0, cases: 2 }
  expect next_change(supply, order.cutoff) is none
}

test "an order isn't raised for an evening that it can't serve" {
  expect next([5, 0, 5, 5], [first(lomo("a", 2, 2, cases: 0))]) is none
}

test "the freshest delivery is raised, and the first butcher's if there's a tie" {
  lines = [
    first(lomo("a2", 2, 5, cases: 0)),
    second(lomo("b3", 3, 5, cases: 0)),
    first(lomo("a3", 3, 5, cases: 0)),
  ]
  expect next([0, 0, 0, 5], lines) == Change { at: 2, cases: 1 }
}

test "the other butcher is asked for the rest, in cases of their own size" {
  lines = [
    Line { ..first(lomo("a4", 4, 5, cases: 1)), takes_more: false },
    first(lomo("a3", 3, 5, cases: 0)),
    second(lomo("b2", 2, 5, cases: 0, case_kg: 4)),
  ]
  expect next([0, 0, 0, 15], lines) == Change { at: 2, cases: 3 }
}

test "an early order is raised to spare stock that keeps until a later evening" {
  lines = [first(lomo("a", 2, 2, cases: 0))]
  expect next([0, 10, 30], lines, stock: [lot(1, 3, 10)]) == Change { at: 0, cases: 2 }
}

test "an increase is left out if another's spare meat covers it" {
  lines = [first(lomo("a", 2, 2, cases: 0)), second(lomo("b", 2, 3, cases: 0, case_kg: 20))]
  expect next([0, 5, 5], lines) == Change { at: 1, cases: 1 }
}

test "no order is raised beyond what the API takes" {
  lines = [first(lomo("a", 2, 2, cases: 0, case_kg: 0.001))]
  expect next([0, 5_000], lines) == Change { at: 0, cases: orders.max_cases }
}

test "an order is lowered by the whole cases that would be thrown away" {
  line = first(lomo("a", 2, 3, cases: 4))
  expect next([0, 10, 5.001], [line]) is none
  expect next([0, 10, 5], [line]) == Change { at: 0, cases: 3 }
  expect next([0, 0, 0], [line]) == Change { at: 0, cases: 0 }
  expect next([0, 0, 0], [Line { ..line, takes_fewer: false }]) is none
  expect next([0, 0, 0], [first(lomo("a", 1, 3, cases: 4))]) is none
}

test "meat that keeps beyond the plan isn't given up, or eaten in place of what is" {
  lines = [first(lomo("a", 2, 2, cases: 1)), second(lomo("b", 2, 9, cases: 4))]
  expect next([0, 5], lines) is none
}

test "a delivery that was moved past the plan while it was being raised isn't lowered" {
  var supply = supply_of([0, 0], [Line { ..first(lomo("a", 3, 20, cases: 4)), takes_more: false }])
  supply.cut.later_needs = evenings([0; 9])[2..]
  expect next_change(supply, morning()) is none
}

test "the earliest delivery is lowered, and the second butcher's if there's a tie" {
  lines = [
    second(lomo("b3", 3, 3, cases: 1)),
    first(lomo("a2", 2, 3, cases: 1)),
    second(lomo("b2", 2, 3, cases: 1)),
  ]
  expect next([0, 0, 5], lines) == Change { at: 2, cases: 0 }
}

// ## Whole negotiations

type FewCases = Int where 0 <= it <= 3
type SmallCase = Int where 1 <= it <= 6

// A generated order, whose butcher will add at most `spare` cases and may refuse to lower it.
data Offer {
  butcher: Butcher,
  delivery: SmallDay,
  keeps: FewCases,
  case_kg: SmallCase,
  cases: FewCases,
  spare: FewCases,
  is_firm: Bool,
}

fn Offer.most(self) -> Cases { @cases + @spare }

fn Offer.most_if(self, is_asked: Bool) -> Cases {
  if is_asked { @most() } else { @cases }
}

// Returns the total that the butcher grants when he's asked for this one.
fn Offer.grant(self, asked: Cases) -> Cases {
  asked.clamp(if @is_firm { @cases } else { 0 }, @most())
}

fn drawn_supply(offers: [Offer], needs: [SmallAmount], stock: (SmallDay, SmallAmount)) -> Supply {
  lines = offers.map(offer => {
    use_by = offer.delivery + offer.keeps
    order = lomo("x", offer.delivery, use_by, offer.cases, Kg(offer.case_kg))
    Line { butcher: offer.butcher, order }
  })

  supply_of(needs.map(need => Weight(Kg(need))), lines, [lot(1, stock.0, Kg(stock.1))])
}

// Grants what `grant` returns for each change, until the planner wants no more.
fn negotiate(edit supply: Supply, grant: fn(Change) -> Cases) {
  for _ in 0..=10 * supply.lines.size {
    change = next_change(supply, morning()) else return
    edit line = supply.lines[change.at]
    line.learn(change.cases, :stands(Order { ..line.order, cases: grant(change) }))
  }

  panic("the negotiation doesn't end")
}

test "it feeds as many guests as the butchers' limits allow, and leaves no case for the bin" (
  offers: List<Offer>,
  needs: [SmallAmount; 5],
  stock: (SmallDay, SmallAmount),
) {
  var supply = drawn_supply(offers, needs, stock)
  negotiate(edit supply, change => {
    offer = offers[change.at]
    expect offer.delivery > 1  // Today's cutoff has passed.
    offer.grant(change.cases)
  })

  outlook = supply.outlook()
  most = offers.map(offer => offer.most_if(offer.delivery > 1))
  expect outlook.shortfalls == supply.outlook_with(most).shortfalls

  for at, offer in offers {
    var cases = supply.sure_cases()
    if offer.delivery == 1 or offer.is_firm or cases[at] == 0 { continue }
    cases[at] -= 1
    lowered = supply.outlook_with(cases)
    expect lowered.shortfalls != outlook.shortfalls
      or lowered.kept_after(march(5)) < outlook.kept_after(march(5))
  }
}

test "if everything is granted, some evening needs the last case of each increase" (
  offers: List<Offer>,
  needs: [SmallAmount; 5],
  stock: (SmallDay, SmallAmount),
) {
  var supply = drawn_supply(offers, needs, stock)
  negotiate(edit supply, change => change.cases)

  for at, offer in offers {
    var cases = supply.sure_cases()
    if cases[at] <= offer.cases { continue }
    cases[at] -= 1
    expect supply.outlook_with(cases).shortfalls != supply.outlook().shortfalls
  }
}

// Returns what each evening would lack with another total on one line.
fn Supply.lacks_with(self, cases: [Cases], at: Size, total: Cases) -> List<Weight> {
  var changed = copy cases
  changed[at] = total
  @outlook_with(changed).shortfalls
}

test "whatever part is granted, no case is asked for needlessly, and no decrease costs a meal" (
  offers: List<Offer>,
  needs: [SmallAmount; 5],
  stock: (SmallDay, SmallAmount),
  least: FewCases,
) {
  var supply = drawn_supply(offers, needs, stock)
  start = copy supply
  var cases = supply.sure_cases()
  negotiate(edit supply, change => {
    had = cases[change.at]
    granted = change.cases.clamp(min(least, had), offers[change.at].most())
    if change.cases > had {
      expect start.lacks_with(cases, change.at, change.cases)
        != start.lacks_with(cases, change.at, change.cases - 1)
    } else {
      expect start.lacks_with(cases, change.at, granted) == start.lacks_with(cases, change.at, had)
    }

    cases[change.at] = granted
    granted
  })
}

test "the evenings after the plan make no difference to what's raised" (
  offers: List<Offer>,
  needs: [SmallAmount; 10],
  stock: (SmallDay, SmallAmount),
) {
  var supply = drawn_supply(offers.filter(offer => offer.delivery <= 3), needs[..3], stock)
  var looking_ahead = copy supply
  looking_ahead.cut.later_needs = evenings(needs.map(need => Weight(Kg(need))))[3..]
  expect increases_asked(edit looking_ahead) == increases_asked(edit supply)
}

// Negotiates with butchers who add at most one case to an order.
fn increases_asked(edit supply: Supply) -> List<Change> {
  listed = supply.sure_cases()
  var cases = copy listed, increases = List<Change>()
  negotiate(edit supply, change => {
    if change.cases > cases[change.at] { increases.push(change) }
    cases[change.at] = min(change.cases, listed[change.at] + 1)
    cases[change.at]
  })

  increases
}

// ## A silent butcher

test "beside an unconfirmed decrease, it asks as if that butcher's cutoffs had passed" (
  offers: List<Offer>,
  needs: [SmallAmount; 5],
  stock: (SmallDay, SmallAmount),
  silent: Offer,
  asked: FewCases,
) {
  fixed = [Offer { ..silent, cases: asked }] + offers
  var past_cutoffs = drawn_supply(fixed, needs, stock)
  var in_doubt = copy past_cutoffs
  in_doubt.lines[0].order.cases = asked + 1 + silent.spare
  in_doubt.lines[0].learn(asked, :unknown(Setback { reason: "no answer" }))
  for edit line in past_cutoffs.lines {
    if line.butcher == silent.butcher { line.order.cutoff = morning() }
  }

  expect changes_asked(edit in_doubt, fixed) == changes_asked(edit past_cutoffs, fixed)
}

fn changes_asked(edit supply: Supply, offers: [Offer]) -> List<Change> {
  var changes = List<Change>()
  negotiate(edit supply, change => {
    changes.push(change)
    offers[change.at].grant(change.cases)
  })

  changes
}

test "beside an unconfirmed increase, no case is added twice, and no decrease costs a meal" (
  offers: List<Offer>,
  needs: [SmallAmount; 5],
  stock: (SmallDay, SmallAmount),
  silent: Offer,
) {
  all_offers = [silent] + offers
  asked: Cases = silent.cases + 1 + silent.spare
  var supply = drawn_supply(all_offers, needs, stock)
  start = copy supply
  var cases = supply.sure_cases()
  supply.lines[0].learn(asked, :unknown(Setback { reason: "no answer" }))
  for change in changes_asked(edit supply, all_offers) {
    offer = all_offers[change.at]
    expect offer.butcher != silent.butcher

    // These hold however much of the increase was granted.
    for granted in silent.cases..=asked {
      cases[0] = granted
      lacks = start.lacks_with(cases, change.at, change.cases)
      if change.cases > cases[change.at] {
        expect lacks != start.lacks_with(cases, change.at, change.cases - 1)
      } else {
        expect lacks == start.outlook_with(cases).shortfalls
      }
    }

    cases[change.at] = offer.grant(change.cases)
  }

  // The other butcher has given all that would help if the increase was granted.
  most =
    all_offers.map(offer => offer.most_if(offer.butcher != silent.butcher and offer.delivery > 1))
  expect start.lacks_with(supply.sure_cases(), 0, asked) == start.lacks_with(most, 0, asked)
}
