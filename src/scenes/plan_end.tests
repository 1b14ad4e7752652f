// Where the plan ends without usual.csv.
import server/scenarios { CommandResult, Peers, run_command }
import ../fake_butchers { FakeButchers }
import ../main { add_order, expect_refusal, with_thursday }

with scenarios
with Peers = FakeButchers {}

// There are two cases each for Friday, Sunday and Tuesday, which keep for a day.
fn with_three_deliveries(reservations: Str, story: fn()) {
  with_thursday(reservations, () => {
    for day in [8, 10, 12] { add_order("A{day}", 2, use_by: day + 1) }
    story()
  })
}

test "a booking after the days that were asked for leaves the unbooked days' orders alone" {
  later = each("2027-03-10", "2027-01-14")
  with_three_deliveries("2027-01-08,40\n{later},12", () => {
    run = run_command("kitchen")
    expect Peers.cases() == [2, 2, 2]
    stdout = """
      Plan for Thu 7 Jan to Fri 8 Jan

      Amendments: none

      Confirmed deliveries:
        Fri 8 Jan  Lomo  first butcher  A8  2 cases of 10 kg  use by Sat 9 Jan  open

      May run out: none

      May go to waste: none

      """
    expect run == CommandResult { stdout }
  })
}

test "a row of no guests ends the plan, and the days before it with no row have none" {
  with_three_deliveries("2027-01-08,40\n2027-03-10,12\n2027-01-13,0", () => {
    run = run_command("kitchen")
    expect run.stdout.starts_with("Plan for Thu 7 Jan to Wed 13 Jan\n")
    expect run.exit_code == 0 and Peers.cases() == [2, 0, 0]
  })
}

test "reservations with no row for the days that were asked for are refused" {
  with_three_deliveries("2027-03-10,12", () => {
    expect_refusal("reservations.csv: it has no row for the days from 2027-01-07 to 2027-01-13")
  })
}
