#!/usr/bin/env python3
# Runs the built program on the longest plan while the first butcher hangs up on every amendment, and then again
# once he answers. Each evening needs three cases of Lomo, and has two on order.
from butchers import daily_butcher, run_month
from kitchen import each_evening, write_kitchen

write_kitchen(["Lomo"], each_evening(60))
first, second = (daily_butcher(name, ["Lomo"], cases=1, spare=9) for name in "AB")
first.is_silent = True
result = run_month(first, second)

# The second butcher covers every evening but the one whose increase may have been granted.
assert result.returncode == 3 and "A-0-1  1 or the 2 cases asked for  counted as 1" in result.stdout
assert result.stdout.count("lacks") == 1 and set(first.ignored) == {("A-0-1", 2)}
assert first.cases() == [1] * 30 and second.cases() == [1] + [2] * 29

first.is_silent = False
assert run_month(first, second).returncode == 0
assert first.cases() == [2] + [1] * 29 and second.cases() == [1] + [2] * 29
