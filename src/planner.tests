import ./kitchen { Cut }
import ./orders { Order }
import ./projection { Lot, Weight }
import ./samples { evenings, lomo, lot, morning }

fn first(order: Order) -> Line { Line { butcher: :first, order } }
fn second(order: Order) -> Line { Line { butcher: :second, order } }

fn supply_of(needs: [Weight], lines: [Line], stock: [Lot] = []) -> Supply {
  Supply { cut: Cut { name: "Lomo", stock, needs: evenings(needs) }, lines }
}

fn next(needs: [Weight], lines: [Line], stock: [Lot] = []) -> Change? {
  next_change(supply_of(needs, lines, stock), morning())
}

test "a shortfall is rounded up to whole cases, for all the evenings at once" {
  line = first(lomo("a", 2, 3, cases: 1))
  expect next([0, 5, 0], [line]) is none
  expect next([0, 5, 0.001], [line]) == Change { at: 0, cases: 2 }
  expect next([0, 9, 11], [line]) == Change { at: 0, cases: 4 }
}

test "an order is fixed from the moment of its cutoff" {
  order = lomo("a", 2, 3, cases: 1)
  supply = supply_of([0, 10], [first(order)])
  expect next_change(supply, order.cutoff - 1ms) == Change { at: 0, cases: 2 }
  expect next_change(supply, order.cutoff) is none
}

test "an order isn't raised for an evening that it can't serve" {
  expect next([5, 0, 5, 5], [first(lomo("a", 2, 2, cases: 0))]) is none
}

test "the freshest delivery is raised, and the first butcher's if there's a tie" {
  lines = [
    first(lomo("a2", 2, 5, cases: 0)),
    second(lomo("b3", 3, 5, cases: 0)),
    first(lomo("a3", 3, 5, cases: 0)),
  ]
  expect next([0, 0, 0, 5], lines) == Change { at: 2, cases: 1 }
}

test "the other butcher is asked for the rest, in cases of their own size" {
  lines = [
    Line { ..first(lomo("a4", 4, 5, cases: 1)), takes_more: false },
    first(lomo("a3", 3, 5, cases: 0)),
    second(lomo("b2", 2, 5, cases: 0, case_kg: 4)),
  ]
  expect next([0, 0, 0, 15], lines) == Change { at: 2, cases: 3 }
}

test "an early order is raised to spare stock that keeps until a later evening" {
  lines = [first(lomo("a", 2, 2, cases: 0))]
  expect next([0, 10, 30], lines, stock: [lot(1, 3, 10)]) == Change { at: 0, cases: 2 }
}

test "an increase is left out if another's spare meat covers it" {
  lines = [first(lomo("a", 2, 2, cases: 0)), second(lomo("b", 2, 3, cases: 0, case_kg: 20))]
  expect next([0, 5, 5], lines) == Change { at: 1, cases: 1 }
}

test "no order is raised beyond what the API takes" {
  lines = [first(lomo("a", 2, 2, cases: 0, case_kg: 0.001))]
  expect next([0, 5_000], lines) == Change { at: 0, cases: orders.max_cases }
}
