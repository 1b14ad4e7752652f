import ./samples { asado, evenings, lomo, march }

test "each order goes to its own cut, however the butcher spells it" {
  cuts = ["Lomo", "Asado"].map(name => Cut { name, stock: [], needs: evenings([1, 1, 1]) })
  steakhouse = Kitchen { first_day: march(1), last_day: march(3), cuts }
  lines = [
    Line { butcher: :first, order: asado("1", 1, 5, cases: 1) },
    Line { butcher: :first, order: lomo("2", 3, 5, cases: 1) },
    Line { butcher: :first, order: lomo("3", 4, 5, cases: 1) },
    Line { butcher: :second, order: Order { ..lomo("2", 3, 5, cases: 1), cut: " LOMO" } },
    Line { butcher: :second, order: Order { ..lomo("1", 2, 5, cases: 1), cut: "Lómo" } },
  ]
  week = Plan(steakhouse, lines)
  expect week.supplies[0].lines == [lines[1], lines[3]]
  expect week.supplies[1].lines == [lines[0]]
  expect week.off_menu == [lines[4]]
}
