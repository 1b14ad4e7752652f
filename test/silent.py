#!/usr/bin/env python3
# Runs the built program on the longest plan while the first butcher hangs up on every amendment, and then again
# once he answers. Each evening needs three cases of Lomo, and has two on order.
from butchers import Butcher, day, order, run, write_sheet

write_sheet("menu.csv", ["cut,portion_grams,portions_per_guest", "Lomo,500,1"])
write_sheet("stock.csv", ["cut,kg,use_by"])
write_sheet("reservations.csv", ["date,guests"] + [f"{day(n)},60" for n in range(1, 31)])


def butcher(name):
    return Butcher(name, [order(f"{name}{n}", "Lomo", n, 0, 10, 1) for n in range(1, 31)], spare=9)


first, second = butcher("A"), butcher("B")
first.is_silent = True
result = run(first, second, "--days", "31")

# The second butcher covers every evening but the one whose increase may have been granted.
assert result.returncode == 3 and "A1  1 or the 2 cases asked for  counted as 1" in result.stdout
assert result.stdout.count("lacks") == 1 and set(first.ignored) == {("A1", 2)}
assert first.cases() == [1] * 30 and second.cases() == [1] + [2] * 29

first.is_silent = False
assert run(first, second, "--days", "31").returncode == 0
assert first.cases() == [2] + [1] * 29 and second.cases() == [1] + [2] * 29
