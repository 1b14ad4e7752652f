"""The kitchen's days and sheets, for the scripts in test/ and slow/."""
import datetime
import os
import time

BUENOS_AIRES = datetime.timezone(datetime.timedelta(hours=-3))

# The scripts and the program have to agree on what day it is, so wait if it's about to change.
while datetime.datetime.now(BUENOS_AIRES).time() > datetime.time(23, 59, 15):
    time.sleep(1)

NOW = datetime.datetime.now(BUENOS_AIRES)


def day(offset):
    return (NOW.date() + datetime.timedelta(days=offset)).isoformat()


def day_first(offset):
    return f"{NOW.date() + datetime.timedelta(days=offset):%d/%m/%Y}"


def write_sheet(name, rows, encoding="utf-8", newline="\n"):
    os.makedirs("kitchen", exist_ok=True)
    with open(f"kitchen/{name}", "w", encoding=encoding, newline=newline) as file:
        file.writelines(f"{row}\n" for row in rows)


def write_as_excel(name, rows):
    write_sheet(name, rows, encoding="cp1252", newline="\r\n")


def numbered_cuts(count):
    return [f"cut {n}" for n in range(count)]


def each_evening(guests):
    """Returns the same booking for each evening of the longest plan, from tomorrow on."""
    return [f"{day(n)},{guests}" for n in range(1, 31)]


def write_kitchen(cuts, reservations, stock=(), portion_grams=500, portions_per_guest=1):
    """Writes the three sheets, with the same portions of every cut."""
    menu = [f"{cut},{portion_grams},{portions_per_guest}" for cut in cuts]
    write_sheet("menu.csv", ["cut,portion_grams,portions_per_guest", *menu])
    write_sheet("reservations.csv", ["date,guests", *reservations])
    write_sheet("stock.csv", ["cut,kg,use_by", *stock])
