import unicode
import ./samples { asado, evenings, lomo, march, midnight }

test "each order goes to its own cut, however the butcher spells it" {
  cuts = ["Lomo", "Asado"].map(name => Cut { name, stock: [], needs: evenings([1, 1, 1]) })
  steakhouse = Kitchen { first_day: march(1), last_day: march(3), cuts }
  lines = [
    Line { butcher: :first, order: asado("1", 1, 5, cases: 1) },
    Line { butcher: :first, order: lomo("2", 3, 5, cases: 1) },
    Line { butcher: :first, order: lomo("3", 4, 5, cases: 1) },
    Line { butcher: :second, order: Order { ..lomo("2", 3, 5, cases: 1), cut: " LOMO" } },
    Line { butcher: :second, order: Order { ..lomo("1", 2, 5, cases: 1), cut: "Lómo" } },
    Line { butcher: :second, order: Order { ..lomo("3", 2, 5, cases: 1), cut: "Loma" } },
  ]
  plan = Plan(steakhouse, lines, [])
  expect plan.supplies[0].lines == [lines[1], lines[3], lines[4]]
  expect plan.supplies[1].lines == [lines[0]]
  expect plan.off_menu == [lines[5]]
}

test "a doubt holds up its butcher's cut, and is gathered once, wherever its order is" {
  cuts = ["Lomo", "Asado"].map(name => Cut { name, stock: [], needs: evenings([1, 1, 1]) })
  steakhouse = Kitchen { first_day: march(1), last_day: march(3), cuts }
  chorizo = Order { ..lomo("off the menu", 2, 5, cases: 3), cut: "Chorizo" }
  lines = [
    Line { butcher: :first, order: chorizo, unconfirmed: 4 },
    Line { butcher: :second, order: asado("planned", 2, 5, cases: 3), unconfirmed: 1 },
    Line { butcher: :second, order: asado("listed late", 4, 5, cases: 3), unconfirmed: 2 },
  ]
  unlisted = Amendment { butcher: :first, order: lomo("unlisted", 4, 5, cases: 3), cases: 0 }
  plan = Plan(steakhouse, lines, lines.filter_map(line => line.doubt()) + [unlisted])
  expect plan.doubts().map(doubt => doubt.amendment.order.id)
    == ["planned", "off the menu", "unlisted", "listed late"]
  expect plan.doubts().map(doubt => doubt.counted_as) == [1, 3, none, none]
  expect plan.supplies.map(supply => Butcher.all.filter(butcher => supply.is_waiting_for(butcher)))
    == [[:first], [:second]]
}

// The menu has the first three. Lomo and loma differ in a letter, so they're never the same cut.
type Meat = vacio | entrana | lomo | loma

table Accent | mark: Str {
  plain      | ""
  acute      | "\u{301}"
  grave      | "\u{300}"
  circumflex | "\u{302}"
  tilde      | "\u{303}"
  diaeresis  | "\u{308}"
}

// An accented letter is one character if it's composed, and otherwise two.
type Spelling { letters: [(Accent, Bool); 7], is_composed: Bool }

fn Meat.spelled(self, spelling: Spelling) -> Text {
  var name = ""
  for at, letter in @name.char_list() {
    (accent, is_capital) = spelling.letters[at]
    name.add("{if is_capital { unicode.upper_char(letter) } else { letter }}{accent.mark}")
  }

  if spelling.is_composed { unicode.nfc(name) } else { name }
}

test "each order and lot counts once toward its cut, whatever its case and accents" (
  on_menu: [Spelling; 3],
  in_stock: Spelling,
  listed: List<(Meat, Spelling)>,
) {
  names = List.filled_by(3, at => Meat.all[at].spelled(on_menu[at]))
  sheets = kitchen.Sheets {
    menu: "cut,portion_grams,portions_per_guest\n{names.map(name => "{name},500,1").join("\n")}",
    reservations: "date,guests\n2027-03-01,4",
    stock: "cut,kg,use_by\n{Meat.entrana.spelled(in_stock)},1,2027-03-01",
    stock_saved: midnight(march(1)),
  }

  var lines = List<Line>(), expected = List.filled(Meat.all.size, List<Line>())
  for at, (meat, spelling) in listed {
    order = Order { ..lomo("{at}", 1, 1, cases: 1), cut: meat.spelled(spelling) }
    lines.push(Line { butcher: :first, order })
    expected[Int(meat)].push(Line { butcher: :first, order })
  }

  plan = Plan(kitchen.read(sheets, march(1), 7), lines, [])
  expect plan.supplies.map(supply => supply.lines) + [plan.off_menu] == expected
  expect plan.supplies.map(supply => supply.cut.stock.size) == [0, 1, 0]
  expect plan.supplies.map(supply => supply.cut.name) == names
}
