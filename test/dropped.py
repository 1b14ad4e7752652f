#!/usr/bin/env python3
# Runs the built program on the longest plan, with 20 cuts, while the second butcher drops every order that he has
# listed. Each evening needs three cases of each cut, and each butcher has listed three.
from butchers import Butcher, day, order, run, write_sheet

cuts = [f"cut {n}" for n in range(20)]
write_sheet("menu.csv", ["cut,portion_grams,portions_per_guest"] + [f"{cut},500,1" for cut in cuts])
write_sheet("stock.csv", ["cut,kg,use_by"])
write_sheet("reservations.csv", ["date,guests"] + [f"{day(n)},60" for n in range(1, 31)])


def butcher(name):
    return Butcher(name, [order(f"{name}-{at}-{n}", cut, n, 0, 10, 3) for at, cut in enumerate(cuts) for n in range(1, 31)], spare=0)


first, second = butcher("A"), butcher("B")
second.dropped = set(second.orders)
result = run(first, second, "--days", "31")

deliveries = result.stdout.split("Confirmed deliveries:")[1]
assert result.returncode == 3 and result.stdout.count("not amended: answered 404") == 600
assert first.cases() == [3] * 600 and deliveries.count("first butcher") == 600
assert "second butcher" not in deliveries and "May run out: none" in deliveries
