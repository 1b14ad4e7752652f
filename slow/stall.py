#!/usr/bin/env python3
# Runs the built program on the longest plan, with 20 cuts, while the first butcher keeps every amendment waiting.
# It takes over a minute by the real clock, so the gate leaves it out. Run it as README.md runs test/week.py.
import os
import sys
import time

sys.path.insert(0, os.path.join(os.path.dirname(__file__), "..", "test"))
from butchers import Butcher, day, order, run, write_sheet

cuts = [f"cut {n}" for n in range(20)]
write_sheet("menu.csv", ["cut,portion_grams,portions_per_guest"] + [f"{cut},500,1" for cut in cuts])
write_sheet("stock.csv", ["cut,kg,use_by"])
write_sheet("reservations.csv", ["date,guests"] + [f"{day(n)},20" for n in range(1, 31)])


def butcher(name, cases):
    return Butcher(name, [order(f"{name}-{at}-{n}", cut, n, 0, 10, cases) for at, cut in enumerate(cuts) for n in range(1, 31)], spare=0)


first, second = butcher("A", 3), butcher("B", 1)
first.is_silent, first.stall_seconds = True, 15
started = time.monotonic()
result = run(first, second, "--days", "31")
seconds = time.monotonic() - started
print(f"{seconds:.1f} s")

# He's sent one amendment to each of two cuts, and all those to the other cuts are kept back.
assert result.returncode == 3 and 60 < seconds < 120 and len(set(first.ignored)) == 2
assert result.stdout.count("the butcher isn't answering") == 18 * 30 and "May run out: none" in result.stdout

first.is_silent = False
assert run(first, second, "--days", "31").returncode == 0
assert first.cases() == [1] * 600 and second.cases() == [0] * 600
