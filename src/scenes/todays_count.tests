// No order is changed on a count that was saved before today.
import server/scenarios { Peers, move_clock, run_command, set_peer, start_command, wait }
import ../fake_butchers { FakeButchers }
import ../main { add_order, expect_refusal, save_stock, set_saved_time, stale_count, with_thursday }
import ../samples { january, midnight }

with scenarios
with Peers = FakeButchers {}

test "yesterday's count is refused, even if it has no rows" {
  rows = each("Lomo,20,2027-01-08", "")
  with_thursday("2027-01-06,40\n2027-01-08,40", () => {
    save_stock(rows)
    set_saved_time("stock.csv", midnight(january(7)) - 1s)
    add_order("A8", 2)
    expect_refusal(stale_count(january(6)))
    expect Peers.cases() == [2]
  })
}

test "a count that was saved on the stroke of midnight is today's" {
  with_thursday("2027-01-06,40\n2027-01-08,40", () => {
    save_stock("")
    set_saved_time("stock.csv", midnight(january(7)))
    add_order("A8", 2)
    run = run_command("kitchen")
    expect run.exit_code == 0 and run.stdout.contains("Amendments: none")
    expect run.stdout.contains(
      "deliveries:\n  Fri 8 Jan  Lomo  first butcher  A8  2 cases of 10 kg"
    )
  })
}

type HourOfDay = Int where 0 <= it <= 23
type DaysAgo = Int where -1 <= it <= 3

// The order is too large or too small, and an earlier run may have left an amendment to withdraw.
test "the butchers are called just when the count is no older than today" (
  hour_of_run: HourOfDay,
  days_ago: DaysAgo,
  hour_of_count: HourOfDay,
  is_surplus: Bool,
  is_in_doubt: Bool,
) {
  past_the_hour = each(0s, 1h - 1ms)
  with_thursday("2027-01-09,40", () => {
    add_order("A9", if is_surplus { 3 } else { 1 })
    if is_in_doubt {
      Peers.entries[0].trouble = :holds
      expect run_command("kitchen").exit_code == 3
      Peers.entries[0].trouble = none
    }

    counted = january(7 - days_ago)
    save_stock("")
    set_saved_time("stock.csv", midnight(counted) + 1h * hour_of_count + past_the_hour)
    move_clock(midnight(january(7)) + 1h * hour_of_run - Clock.now())
    if days_ago > 0 {
      expect_refusal(stale_count(counted))
    } else {
      expect run_command("kitchen").exit_code == 0 and Peers.cases() == [2]
    }
  })
}

test "the menu and the reservations may be of any age" {
  with_thursday("2027-01-08,40", () => {
    for sheet in ["menu.csv", "reservations.csv"] { set_saved_time(sheet, Clock.now() - 24h * 400) }
    add_order("A8", 1)
    expect run_command("kitchen").exit_code == 0 and Peers.cases() == [2]
  })
}

// Its plan still begins with the evening that ate from the count.
test "a run that's under way at midnight finishes the plan of the day on which it began" {
  with_thursday("2027-01-07,40\n2027-01-09,40", () => {
    save_stock("Lomo,20,2027-01-09")
    add_order("A9", 1)
    set_peer("second", :slow(5s))
    move_clock(midnight(january(8)) - 2s - Clock.now())
    expect run_command("kitchen").exit_code == 0 and Peers.cases() == [2]
  })
}

test "a count that goes out of date while a run waits its turn is refused" {
  with_thursday("2027-01-07,40\n2027-01-09,40", () => {
    save_stock("Lomo,20,2027-01-09")
    add_order("A9", 2)
    set_peer("second", :slow(5s))
    move_clock(midnight(january(8)) - 2s - Clock.now())
    earlier = start_command("kitchen")
    wait(500ms)

    waiting = start_command("kitchen")
    expect earlier.wait_for_exit(1m) == 0 and waiting.wait_for_exit(1m) == 2
    expect waiting.stderr().contains(stale_count(january(7))) and Peers.cases() == [2]
  })
}
