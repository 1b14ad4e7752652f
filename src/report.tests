import ./kitchen { Cut, Kitchen }
import ./orders { Order }
import ./projection { Lot, Need }
import ./samples { evenings, lomo, lot, march, morning }

fn report_for(cut: Cut, lines: [Line]) -> Text {
  steakhouse = Kitchen { first_day: march(1), last_day: march(cut.needs.size), cuts: [cut] }
  write(Plan(steakhouse, lines, []), [], morning())
}

test "the report lists deliveries, shortfalls and waste by date" {
  february_28 = march(1).plus_days(-1) else panic("March follows February")
  expired = Lot { ..lot(1, 1, 2), use_by: february_28 }
  cut = Cut { name: "Lomo", stock: [lot(1, 1, 1.5), expired], needs: evenings([4, 0, 12.25]) }
  lines = [
    Line { butcher: :first, order: lomo("a3", 3, 5, cases: 2) },
    Line { butcher: :first, order: lomo("a2", 2, 5, cases: 0) },
    Line { butcher: :first, order: lomo("a4", 4, 5, cases: 9) },
    Line { butcher: :second, order: lomo("b1", 1, 1, cases: 1) },
    Line { butcher: :second, order: Order { ..lomo("b2", 2, 5, cases: 3), cut: "Chorizo" } },
  ]
  expect report_for(cut, lines) == """
    Plan for Mon 1 Mar to Wed 3 Mar

    Amendments: none

    Confirmed deliveries:
      Mon 1 Mar  Lomo     second butcher  b1  1 case of 5 kg   use by Mon 1 Mar  fixed
      Tue 2 Mar  Chorizo  second butcher  b2  3 cases of 5 kg  use by Fri 5 Mar  open, not on the menu
      Wed 3 Mar  Lomo     first butcher   a3  2 cases of 5 kg  use by Fri 5 Mar  open

    May run out:
      Wed 3 Mar  Lomo  lacks 2.25 kg of 12.25 kg

    May go to waste:
      Sun 28 Feb  Lomo  2 kg already expired
      Mon 1 Mar   Lomo  2.5 kg left at its use-by date

    """
}

test "a delivery from before today isn't counted again beside the stock" {
  cut = Cut { name: "Lomo", stock: [], needs: [Need { date: march(2), weight: 10 }] }
  steakhouse = Kitchen { first_day: march(2), last_day: march(2), cuts: [cut] }
  plan = Plan(steakhouse, [Line { butcher: :first, order: lomo("a1", 1, 5, cases: 2) }], [])
  expect write(plan, [], morning()).contains("Tue 2 Mar  Lomo  lacks 10 kg of 10 kg")
}

test "a butcher's text can't move the cursor or add a line" {
  cut = Cut { name: "Lomo", stock: [], needs: evenings([0]) }
  text = report_for(cut, [Line { butcher: :first, order: lomo("a\u{1b}[2J\n", 1, 5, cases: 1) }])
  expect text.contains("a\u{fffd}[2J\u{fffd}")
}
