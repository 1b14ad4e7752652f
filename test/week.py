#!/usr/bin/env python3
# Runs the built program over real sockets, on a week with a large party, a quiet evening and a lost reply.
from butchers import Butcher, order, run
from kitchen import day, write_sheet

write_sheet("menu.csv", ["cut,portion_grams,portions_per_guest", "Bife de chorizo,400,0.5", "Vacío,450,0.25"])
write_sheet("stock.csv", ["cut,kg,use_by", f"Bife de chorizo,18.5,{day(1)}", f"Vacío,6,{day(1)}"])
write_sheet("reservations.csv", ["date,guests", f"{day(0)},80", f"{day(2)},100", f"{day(2)},60", f"{day(3)},40"])

first = Butcher("one", [order("A-17", "Bife de chorizo", 2, 1, 10, 2), order("A-18", "Vacío", 2, 1, 8, 5)], spare=1)
second = Butcher("two", [order("B-4", "Bife de chorizo", 2, 1, 5, 1)], spare=9)
first.replies_to_lose = 1

result = run(first, second)
print(result.stdout)
assert result.returncode == 1  # Tonight's Vacío can't be helped.
assert (first.cases(), second.cases()) == ([3, 3], [2])
assert "Vacío  lacks 3 kg of 9 kg" in result.stdout

assert "Amendments: none" in run(first, second).stdout
assert (first.cases(), second.cases()) == ([3, 3], [2])
