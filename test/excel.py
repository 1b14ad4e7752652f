#!/usr/bin/env python3
# Runs the built program on real files as Excel saves them in Argentina, with yesterday's count and then today's.
import os
from butchers import Butcher, order, run
from kitchen import NOW, day, day_first, write_as_excel

write_as_excel("menu.csv", ["cut;portion_grams;portions_per_guest", "Vacío – premium;500;0,5"])
write_as_excel("reservations.csv", ["date;guests", f"{day_first(1)};40", f"{day(2)};80", f"{day_first(60)};12"])
write_as_excel("stock.csv", ["cut;kg;use_by", f"vacío – premium;12,5;{day_first(1)}"])

first = Butcher("one", [order("A-1", "VACIO – PREMIUM", 2, 0, 10, 1), order("A-2", "VACIO – PREMIUM", 4, 0, 10, 1)], spare=9)
second = Butcher("two", [], spare=0)

midnight = NOW.replace(hour=0, minute=0, second=0, microsecond=0).timestamp()
os.utime("kitchen/stock.csv", (midnight, midnight - 1))
result = run(first, second)
assert (result.returncode, result.stdout, first.cases()) == (2, "", [1, 1])

os.utime("kitchen/stock.csv", (midnight - 1, midnight))
result = run(first, second)
print(result.stdout)
assert (result.returncode, first.cases()) == (0, [2, 1])
assert "Vacío – premium  2.5 kg left at its use-by date" in result.stdout
