// With usual.csv, each evening is planned for the guests that it expects.
import file_details
import server/scenarios {
  CommandResult, Peers, main_host, remove_file, run_command, set_peer, start_command, wait,
  write_file,
}
import ../fake_butchers { FakeButchers }
import ../main {
  add_order, expect_refusal, set_saved_time, windows_1252, with_thursday, with_usual_guests,
}
import ../samples { usual_sheet }

with scenarios
with Peers = FakeButchers {}

// There are two cases each for Thursday, Friday and Saturday, which don't keep.
fn with_daily_deliveries(reservations: Str, story: fn()) {
  with_usual_guests(reservations, () => {
    for day in 7..=9 { add_order("A{day}", 2) }
    story()
  })
}

test "a mistake in usual.csv is refused before either butcher is called" {
  no_day = "day: must be a weekday's full name in English or Spanish, or a date such as 2026-01-02"
  (sheet, reason) = each(
    (usual_sheet().replace("Sunday,40,10\n", ""), "it has no row for Sunday"),
    (usual_sheet(rows: "lunes,40,10"), "Monday is listed twice"),
    (usual_sheet().replace("Monday", "Mon"), "{no_day}, on line 2"),
    (usual_sheet(rows: "2026-12-25,0,0\n2026-12-25,0,0"), "2026-12-25 is listed twice"),
    (usual_sheet(rows: "9/1/2027,0,0"), "{no_day}, on line 9"),
    (usual_sheet("40,-1"), "walk_ins: must be 0 to 100000, on line 2"),
    ("", "day: there's no column with this name, on line 1"),
  )
  with_usual_guests("", () => {
    write_file("kitchen/usual.csv", sheet)
    expect_refusal("usual.csv: {reason}")
  })
}

test "a usual.csv that's there but can't be read isn't taken for a missing one" {
  with_thursday("2027-01-08,40", () => {
    main_host().run_function(() => file_details.make_symlink("moved.csv", "kitchen/usual.csv"))
    expect_refusal("kitchen/usual.csv: no such file or folder")

    write_file("kitchen/moved.csv/sheet", usual_sheet())
    expect_refusal("kitchen/usual.csv: it's a folder")
  })
}

test "each of the days asked for is planned, for the guests that it expects" {
  with_daily_deliveries("2027-01-07,20\n2027-01-08,50", () => {
    set_saved_time("usual.csv", Clock.now() - 24h * 400)
    stdout = """
      Plan for Thu 7 Jan to Sat 9 Jan

      Guests:
        Thu 7 Jan  20 booked  40 expected
        Fri 8 Jan  50 booked  60 expected
        Sat 9 Jan  0 booked   40 expected

      Amendments:
        Fri 8 Jan  Lomo  first butcher  A8  asked for 3 cases in place of 2  accepted

      Confirmed deliveries:
        Thu 7 Jan  Lomo  first butcher  A7  2 cases of 10 kg  use by Thu 7 Jan  open
        Fri 8 Jan  Lomo  first butcher  A8  3 cases of 10 kg  use by Fri 8 Jan  open
        Sat 9 Jan  Lomo  first butcher  A9  2 cases of 10 kg  use by Sat 9 Jan  open

      May run out: none

      May go to waste: none

      """
    expect run_command("kitchen --days 3") == CommandResult { stdout }
    expect Peers.cases() == [2, 3, 2]
  })
}

test "without usual.csv, only the booked guests are planned for" {
  with_daily_deliveries("2027-01-07,20\n2027-01-08,50", () => {
    remove_file("kitchen/usual.csv")
    run = run_command("kitchen --days 3")
    expect run.stdout.starts_with("Plan for Thu 7 Jan to Fri 8 Jan\n\nAmendments:\n")
    expect run.exit_code == 0 and Peers.cases() == [1, 3, 2]
  })
}

test "a date's row replaces its weekday's, and a party on a closed day is still fed" {
  with_daily_deliveries("2027-01-09,12", () => {
    weekdays = ["lunes", "Martes", "miércoles", "JUEVES", "viernes", "sabado", "Sunday"]
    sheet = "day;guests;walk_ins\r\n"
      + weekdays.map(name => "{name};40;10\r\n").join("")
      + "8/1/2027;0;0\r\n2027-01-09;0;0\r\n"
    write_file("kitchen/usual.csv", windows_1252(sheet))
    run = run_command("kitchen --days 3")
    expect run.exit_code == 0 and Peers.cases() == [2, 0, 1]
    expect run.stdout.contains("""
      Guests:
        Thu 7 Jan  0 booked   40 expected
        Fri 8 Jan  0 booked   0 expected
        Sat 9 Jan  12 booked  12 expected

      """)
    expect run.stdout.ends_with("waste:\n  Sat 9 Jan  Lomo  4 kg left at its use-by date\n")
  })
}

test "both butchers are asked for the usual guests' meat, and what's lacking is reported" {
  with_usual_guests("", () => {
    write_file("kitchen/usual.csv", usual_sheet().replace("Thursday,40", "Thursday,100"))
    add_order("A7", 2, most: 3)
    add_order("B7", 0, case_kg: 5, most: 2)
    run = run_command("kitchen --days 1")
    expect run.exit_code == 1 and Peers.cases() == [3, 2]
    expect run.stdout.contains("A7  asked for 5 cases in place of 2  it stands at 3 cases\n")
    expect run.stdout.contains("B7  asked for 4 cases in place of 0  it stands at 2 cases\n")
    expect run.stdout.contains("May run out:\n  Thu 7 Jan  Lomo  lacks 10 kg of 50 kg\n\n")
  })
}

test "a run that waits its turn plans from usual.csv as it is by then" {
  with_daily_deliveries("", () => {
    set_peer("second", :slow(2s))
    earlier = start_command("kitchen --days 3")
    wait(500ms)

    waiting = start_command("kitchen --days 3")
    wait(500ms)

    write_file("kitchen/usual.csv", usual_sheet("60,10"))
    expect earlier.wait_for_exit(1m) == 0 and waiting.wait_for_exit(1m) == 0
    expect Peers.cases() == [3, 3, 3]
  })
}
