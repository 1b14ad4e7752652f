#!/usr/bin/env python3
# Runs the built program on the longest plan, with 20 cuts, while the first butcher keeps every amendment waiting.
# It takes over a minute by the real clock, so the gate leaves it out. Run it as README.md runs test/week.py.
import os
import sys

sys.path.insert(0, os.path.join(os.path.dirname(__file__), "..", "test"))
from butchers import daily_butcher, run_month
from kitchen import each_evening, numbered_cuts, write_kitchen

cuts = numbered_cuts(20)
write_kitchen(cuts, each_evening(20))
first, second = daily_butcher("A", cuts, cases=3, spare=0), daily_butcher("B", cuts, cases=1, spare=0)
first.is_silent, first.stall_seconds = True, 15
result = run_month(first, second)

# He's sent one amendment to each of two cuts, and all those to the other cuts are kept back.
assert result.returncode == 3 and 60 < result.seconds < 120 and len(set(first.ignored)) == 2
assert result.stdout.count("the butcher isn't answering") == 18 * 30 and "May run out: none" in result.stdout

first.is_silent = False
assert run_month(first, second).returncode == 0
assert first.cases() == [1] * 600 and second.cases() == [0] * 600
