#!/usr/bin/env python3
# Runs the built program on the longest plan with a usual.csv as Excel saves it, which has a row for each day of
# a century. Both butchers deliver far too much of 5 cuts that keep, every day.
from butchers import daily_butcher, run_month
from kitchen import day, day_first, numbered_cuts, write_as_excel, write_kitchen

weekdays = ["lunes", "martes", "miércoles", "jueves", "viernes", "sábado", "domingo"]
rows = [f"{name};0;0" for name in weekdays] + [f"{day_first(n)};{0 if n == 0 else 40};10" for n in range(36_500)]
write_as_excel("usual.csv", ["day;guests;walk_ins"] + rows)

cuts = numbered_cuts(5)
write_kitchen(cuts, [f"{day(37)},110", f"{day(38)},500"], stock=[f"{cut},5,{day(0)}" for cut in cuts])
first, second = (daily_butcher(name, cuts, cases=1000, spare=0, keeps=60, days=31) for name in "AB")
result = run_month(first, second)

# Each evening eats two cases. The plan's last delivery also feeds the seven after it, of which the last eats six.
assert result.returncode == 0 and result.stdout.count(" 0 booked  40 expected") == 30
assert first.cases() == ([2] * 29 + [2 + 6 * 2 + 6, 1000]) * len(cuts), first.cases()[:31]
assert second.cases() == ([0] * 30 + [1000]) * len(cuts), second.cases()[:31]
assert "Amendments: none" in run_month(first, second).stdout
