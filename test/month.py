#!/usr/bin/env python3
# Runs the built program on the longest plan, with 20 cuts that both butchers deliver every day. Neither
# can cover the busy half of the month, so nearly every order is amended.
from butchers import daily_butcher, run_month
from kitchen import day, numbered_cuts, write_kitchen

cuts = numbered_cuts(20)
reservations = [f"{day(n)},4" for n in range(18) for _ in range(2000)] + [f"{day(30)},0"]
stock = [f"{cut},1.5,{day(n % 5)}" for cut in cuts for n in range(50)]
write_kitchen(cuts, reservations, stock, portion_grams=400, portions_per_guest=0.1)
first, second = (daily_butcher(name, cuts, cases=2, spare=1, keeps=3, case_kg=5) for name in "AB")
result = run_month(first, second)

assert result.returncode == 1
for each in first, second:
    # What arrives by the last busy evening is at the butcher's limit. Of the rest, only what keeps beyond the plan is left.
    assert each.cases() == ([3] * 17 + [0] * 10 + [2] * 3) * len(cuts), each.cases()[:30]
