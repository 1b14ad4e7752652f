#!/usr/bin/env python3
# Runs the built program on the longest plan, with 20 cuts, while the second butcher drops every order that he has
# listed. Each evening needs three cases of each cut, and each butcher has listed three.
from butchers import daily_butcher, run_month
from kitchen import each_evening, numbered_cuts, write_kitchen

cuts = numbered_cuts(20)
write_kitchen(cuts, each_evening(60))
first, second = (daily_butcher(name, cuts, cases=3, spare=0) for name in "AB")
second.dropped = set(second.orders)
result = run_month(first, second)

deliveries = result.stdout.split("Confirmed deliveries:")[1]
assert result.returncode == 3 and result.stdout.count("not amended: answered 404") == 600
assert first.cases() == [3] * 600 and deliveries.count("first butcher") == 600
assert "second butcher" not in deliveries and "May run out: none" in deliveries
