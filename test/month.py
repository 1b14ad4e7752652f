#!/usr/bin/env python3
# Runs the built program on the longest plan, with 20 cuts that both butchers deliver every day. Neither
# can cover the busy half of the month, so nearly every order is amended.
import time
from butchers import Butcher, day, order, run, write_sheet

cuts = [f"cut {n}" for n in range(20)]
write_sheet("menu.csv", ["cut,portion_grams,portions_per_guest"] + [f"{cut},400,0.1" for cut in cuts])
write_sheet("stock.csv", ["cut,kg,use_by"] + [f"{cut},1.5,{day(n % 5)}" for cut in cuts for n in range(50)])
write_sheet("reservations.csv", ["date,guests"] + [f"{day(n)},4" for n in range(18) for _ in range(2000)] + [f"{day(30)},0"])


def butcher(name):
    return Butcher(name, [order(f"{name}-{at}-{n}", cut, n, 3, 5, 2) for at, cut in enumerate(cuts) for n in range(1, 31)], spare=1)


first, second = butcher("one"), butcher("two")
started = time.monotonic()
result = run(first, second, "--days", "31")
print(f"{result.stdout.count('asked for')} amendments in {time.monotonic() - started:.1f} s")

assert result.returncode == 1
for each in first, second:
    # What arrives by the last busy evening is at the butcher's limit. Of the rest, only what keeps beyond the plan is left.
    assert each.cases() == ([3] * 17 + [0] * 10 + [2] * 3) * len(cuts), each.cases()[:30]
