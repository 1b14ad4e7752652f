// These tests run the real main against two fake butchers, on a simulated network, disk and clock.
// Each begins on Monday, March 1, 2027, at 06:00 in Buenos Aires.
import json
import server/scenarios {
  Behavior, CommandResult, Peers, peer_address, remove_file, run_command, set_peer,
  set_peer_behavior, write_file,
}
import ./fake_butchers { FakeButchers }
import ./samples { lomo }

with scenarios
with Peers = FakeButchers {}

// Each guest eats half a kilo of Lomo, so a case of 5 kg feeds ten.
fn with_kitchen(reservations: Str, story: fn()) {
  settings: [Str] = [
    "FIRST_BUTCHER_URL={peer_address("first")}",
    "FIRST_BUTCHER_TOKEN=first-token",
    "SECOND_BUTCHER_URL={peer_address("second")}",
    "SECOND_BUTCHER_TOKEN=second-token",
  ]
  scenarios.run(main, autostart: false, settings: settings, () => {
    write_file("kitchen/menu.csv", "cut,portion_grams,portions_per_guest\nLomo,500,1\n")
    write_file("kitchen/stock.csv", "cut,kg,use_by\n")
    book(reservations)
    story()
  })
}

fn book(reservations: Str) {
  write_file("kitchen/reservations.csv", "date,guests\n{reservations}\n")
}

test "it prints both butchers' deliveries, and exits with 1 if a cut may run out" {
  with_kitchen("2027-03-01,12\n2027-03-02,20", () => {
    Peers.add("first", lomo("a1", 1, 1, cases: 1))
    Peers.add("second", lomo("b2", 2, 2, cases: 2))
    stdout = """
      Plan for Mon 1 Mar to Tue 2 Mar

      Confirmed deliveries:
        Mon 1 Mar  Lomo  first butcher   a1  1 case of 5 kg   use by Mon 1 Mar  fixed
        Tue 2 Mar  Lomo  second butcher  b2  2 cases of 5 kg  use by Tue 2 Mar  open

      May run out:
        Mon 1 Mar  Lomo  lacks 1 kg of 6 kg

      May go to waste: none

      """
    expect run_command("kitchen") == CommandResult { exit_code: 1, stdout }

    write_file("kitchen/stock.csv", "cut,kg,use_by\nLomo,1,2027-03-01\n")
    expect run_command("kitchen").exit_code == 0
  })
}

test "a mistake in the options, the settings or the sheets exits with 2" {
  with_kitchen("2027-03-01,many", () => {
    expect run_command("kitchen --days 0").exit_code == 2
    expect run_command("SECOND_BUTCHER_URL= kitchen") == CommandResult {
      exit_code: 2,
      stderr: "standing-orders: SECOND_BUTCHER_URL: it isn't set\n",
    }

    expect run_command("kitchen") == CommandResult {
      exit_code: 2,
      stderr: "standing-orders: reservations.csv: guests: must be a whole number, on line 2\n",
    }

    remove_file("kitchen/stock.csv")
    expect run_command("kitchen") == CommandResult {
      exit_code: 2,
      stderr: "standing-orders: kitchen/stock.csv: no such file or folder\n",
    }
  })
}

test "there's no plan without both butchers' orders" {
  with_kitchen("2027-03-02,20", () => {
    Peers.add("first", lomo("a2", 2, 2, cases: 1))
    set_peer("second", :down)
    run = run_command("kitchen")
    expect run.exit_code == 3 and run.stdout == ""
    expect run.stderr.starts_with("standing-orders: can't get the second butcher's orders: ")
  })
}

test "a list with half a case, or with the same order twice, is refused" {
  order = json.encode(lomo("b2", 2, 2, cases: 7))
  (listed, reason) = each(
    (order.replace(`"cases":7`, `"cases":7.5`), "cases"),
    ("{order},{order}", "an order is listed twice"),
  )
  with_kitchen("2027-03-02,20", () => {
    set_peer_behavior("second", Behavior { body: "\{\"orders\":[{listed}]\}" })
    run = run_command("kitchen")
    expect run.exit_code == 3 and run.stderr.contains(reason)
  })
}
