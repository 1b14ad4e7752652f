#!/usr/bin/env python3
# Runs the built program on the longest plan with a usual.csv as Excel saves it, which has a row for each day of
# a century. Both butchers deliver far too much of 5 cuts that keep, every day.
import datetime
import time
from butchers import Butcher, day, order, run, write_sheet


def day_first(offset):
    return f"{datetime.date.fromisoformat(day(offset)):%d/%m/%Y}"


weekdays = ["lunes", "martes", "miércoles", "jueves", "viernes", "sábado", "domingo"]
rows = [f"{name};0;0" for name in weekdays] + [f"{day_first(n)};{0 if n == 0 else 40};10" for n in range(36_500)]
write_sheet("usual.csv", ["day;guests;walk_ins"] + rows, encoding="cp1252", newline="\r\n")

cuts = [f"cut {n}" for n in range(5)]
write_sheet("menu.csv", ["cut,portion_grams,portions_per_guest"] + [f"{cut},500,1" for cut in cuts])
write_sheet("stock.csv", ["cut,kg,use_by"] + [f"{cut},5,{day(0)}" for cut in cuts])
write_sheet("reservations.csv", ["date,guests", f"{day(37)},110", f"{day(38)},500"])


def butcher(name):
    return Butcher(name, [order(f"{name}-{at}-{n}", cut, n, 60, 10, 1000) for at, cut in enumerate(cuts) for n in range(1, 32)], spare=0)


first, second = butcher("one"), butcher("two")
started = time.monotonic()
result = run(first, second, "--days", "31")
print(f"{result.stdout.count('asked for')} amendments in {time.monotonic() - started:.1f} s")

# Each evening eats two cases. The plan's last delivery also feeds the seven after it, of which the last eats six.
assert result.returncode == 0 and result.stdout.count(" 0 booked  40 expected") == 30
assert first.cases() == ([2] * 29 + [2 + 6 * 2 + 6, 1000]) * len(cuts), first.cases()[:31]
assert second.cases() == ([0] * 30 + [1000]) * len(cuts), second.cases()[:31]
assert "Amendments: none" in run(first, second, "--days", "31").stdout
