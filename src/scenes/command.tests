// The report, the exit codes, and what stops a run before anything is amended.
import json
import server/scenarios {
  Behavior, CommandResult, Peers, peer_address, read_file, remove_file, run_command, set_disk_fault,
  set_peer, set_peer_behavior, write_file,
}
import ../fake_butchers { FakeButchers }
import ../main {
  add_order, book, eve_of, expect_refusal, save_stock, set_saved_time, stale_count,
  with_busy_friday, with_thursday, write_menu,
}
import ../samples { january, usual_sheet }

with scenarios
with Peers = FakeButchers {}

test "it prints both butchers' deliveries, and exits with 1 if a cut may run out" {
  with_thursday("2027-01-07,24\n2027-01-08,40", () => {
    add_order("A7", 1, cutoff: eve_of(7))
    add_order("B8", 2)
    stdout = """
      Plan for Thu 7 Jan to Fri 8 Jan

      Amendments: none

      Confirmed deliveries:
        Thu 7 Jan  Lomo  first butcher   A7  1 case of 10 kg   use by Thu 7 Jan  fixed
        Fri 8 Jan  Lomo  second butcher  B8  2 cases of 10 kg  use by Fri 8 Jan  open

      May run out:
        Thu 7 Jan  Lomo  lacks 2 kg of 12 kg

      May go to waste: none

      """
    expect run_command("kitchen") == CommandResult { exit_code: 1, stdout }

    save_stock("Lomo,2,2027-01-07")
    expect run_command("kitchen").exit_code == 0
  })
}

test "a single gram that's lacking, of the last cut on the last evening, is reported" {
  with_thursday("2027-01-07,4\n2027-01-08,4", () => {
    write_menu(["Lomo", "Asado"])
    save_stock("Lomo,4,2027-01-08\nAsado,3.999,2027-01-08")
    run = run_command("kitchen")
    expect run.exit_code == 1
    expect run.stdout.contains("May run out:\n  Fri 8 Jan  Asado  lacks 0.001 kg of 2 kg\n\n")
  })
}

// ## Mistakes in the kitchen

test "a mistake in the options, the settings or the sheets exits with 2" {
  with_thursday("2027-01-07,many", () => {
    expect run_command("kitchen --days 0").exit_code == 2
    expect run_command("SECOND_BUTCHER_URL= kitchen") == CommandResult {
      exit_code: 2,
      stderr: "standing-orders: SECOND_BUTCHER_URL: it isn't set\n",
    }

    expect run_command("kitchen") == CommandResult {
      exit_code: 2,
      stderr: "standing-orders: reservations.csv: guests: must be a whole number, on line 2\n",
    }

    remove_file("kitchen/stock.csv")
    expect run_command("kitchen") == CommandResult {
      exit_code: 2,
      stderr: "standing-orders: kitchen/stock.csv: no such file or folder\n",
    }
  })
}

test "of several mistakes, each run names one, and always in the same order" {
  with_thursday("2027-01-08,many", () => {
    save_stock("Vasío,1,2027-01-08")
    set_saved_time("stock.csv", Clock.now() - 24h)
    write_file("kitchen/usual.csv", usual_sheet().replace("Sunday,40,10\n", ""))
    write_menu(["Lomo"], portion_grams: 0)
    expect_refusal(stale_count(january(6)))

    set_saved_time("stock.csv", Clock.now())
    expect_refusal("reservations.csv: guests: must be a whole number, on line 2")

    book("2027-01-08,60")
    expect_refusal("usual.csv: it has no row for Sunday")

    write_file("kitchen/usual.csv", usual_sheet())
    expect_refusal("menu.csv: portion_grams: must be 1 to 10000, on line 2")

    write_menu(["Lomo"])
    expect_refusal("stock.csv: \"Vasío\" isn't in menu.csv")
  })
}

test "one butcher can't be given as both" {
  with_thursday("2027-01-08,40", () => {
    expect run_command("SECOND_BUTCHER_URL={peer_address("first")} kitchen") == CommandResult {
      exit_code: 2,
      stderr: "standing-orders: both butchers have the same URL\n",
    }
  })
}

test "one butcher can't be given as both, by writing the host in capitals" {
  with_thursday("2027-01-08,100", () => {
    add_order("A8", 5)
    address = peer_address("first")
    run = run_command(
      "FIRST_BUTCHER_URL={address.replace("127.0.0.1", "localhost")} "
        + "SECOND_BUTCHER_URL={address.replace("127.0.0.1", "LOCALHOST")} "
        + "SECOND_BUTCHER_TOKEN=first-token kitchen"
    )
    expect Peers.cases() == [5] and run.exit_code == 2
  })
}

test "a folder with no sheets is left as it is" {
  with_thursday("2027-01-08,40", () => {
    expect run_command("kitchn").exit_code == 2
    expect read_file("kitchn/state/lock") is none
  })
}

test "nothing is amended if the journal is damaged or can't be saved" {
  with_busy_friday(() => {
    write_file("kitchen/state/unsettled.json", "[")
    run = run_command("kitchen")
    expect run.exit_code == 2 and run.stderr.contains("state/unsettled.json is damaged")

    remove_file("kitchen/state/unsettled.json")
    set_disk_fault(:full)
    expect run_command("kitchen").exit_code == 2 and Peers.cases() == [1, 1]
  })
}

// ## The butchers' lists

test "there's no plan without both butchers' orders" {
  with_thursday("2027-01-08,40", () => {
    add_order("A8", 1)
    set_peer("second", :down)
    run = run_command("kitchen")
    expect run.exit_code == 3 and run.stdout == ""
    expect run.stderr.starts_with("standing-orders: can't get the second butcher's orders: ")
  })
}

test "a list with half a case, or with the same order twice, is refused" {
  with_thursday("2027-01-08,40", () => {
    add_order("B8", 7)
    order = json.encode(Peers.entries[0].order)
    (listed, reason) = each(
      (order.replace(`"cases":7`, `"cases":7.5`), "cases"),
      ("{order},{order}", "an order is listed twice"),
    )
    set_peer_behavior("second", Behavior { body: "\{\"orders\":[{listed}]\}" })
    run = run_command("kitchen")
    expect run.exit_code == 3 and run.stderr.contains(reason)
  })
}

test "a list is refused if a case's weight has over three decimals, even off the menu" {
  with_thursday("2027-01-08,60", () => {
    add_order("A8", 1)
    add_order("B8", 1, cut: "Chorizo")
    listed = json.encode(Peers.entries[1].order).replace(`"case_kg":10.000`, `"case_kg":4.53592`)
    set_peer_behavior("second", Behavior { body: "\{\"orders\":[{listed}]\}" })
    run = run_command("kitchen")
    expect run.exit_code == 3 and run.stdout == "" and Peers.attempts.is_empty()
    expect run.stderr.contains("can't get the second butcher's orders")
    expect run.stderr.contains("must have at most 3 digits after the point")
  })
}
