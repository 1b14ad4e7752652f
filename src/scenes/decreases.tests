// Orders are lowered as far as they can be without leaving an evening shorter.
import server/scenarios { Peers, checkpoint, remove_file, run_command, wait, write_file }
import ../fake_butchers { FakeButchers }
import ../main { add_order, eve_of, with_thursday, with_usual_guests }
import ../orders { Cases, Order }
import ../samples { january, usual_sheet }

with scenarios
with Peers = FakeButchers {}

test "after a cancellation, the orders are lowered as far as each butcher allows" {
  with_thursday("2027-01-08,40", () => {
    add_order("A8", 4)
    add_order("B8", 4, least: 3)
    run = run_command("kitchen")
    expect run.exit_code == 0 and Peers.cases() == [0, 3]
    expect run.stdout.ends_with("Fri 8 Jan  Lomo  10 kg left at its use-by date\n")
  })
}

// ## Meat that keeps

// Each evening eats two cases. The plan has Thursday and Friday, so the 15th is the seventh after
// it.
fn with_meat_that_keeps(cases: Cases, reservations: Str, story: fn()) {
  with_usual_guests(reservations, () => {
    add_order("A7", cases, use_by: 28)
    story()
  })
}

fn expect_two_days_to_leave(cases: [Cases]) {
  run = run_command("kitchen --days 2")
  expect run.exit_code == 0 and Peers.cases() == cases
  expect run.stdout.ends_with("May run out: none\n\nMay go to waste: none\n")
}

test "meat that keeps is lowered to what the plan and the next seven evenings eat by its date" {
  (use_by, cases) = each((28, 18), (11, 10))
  with_meat_that_keeps(30, "", () => {
    Peers.entries[0].order.use_by = january(use_by)
    expect_two_days_to_leave([cases])
    expect run_command("kitchen --days 2").stdout.contains("Amendments: none")
  })
}

test "without usual.csv, meat that keeps isn't lowered" {
  with_meat_that_keeps(30, "2027-01-08,40", () => {
    remove_file("kitchen/usual.csv")
    expect_two_days_to_leave([30])
  })
}

test "a party on the seventh evening after the plan holds a decrease back, but not on the eighth" {
  (day, cases) = each((15, 22), (16, 18))
  with_meat_that_keeps(30, "{january(day)},110", () => {
    run = run_command("kitchen --days 2")
    expect run.exit_code == 0 and Peers.cases() == [cases] and not run.stdout.contains("{day} Jan")
  })
}

test "nothing is raised for the evenings after the plan, and they never run out" {
  (listed, cases) = each((6, 6), (3, 4))
  with_meat_that_keeps(listed, "", () => {
    since = checkpoint()
    expect_two_days_to_leave([cases])
    expect since.outgoing_calls("PUT").size == if listed == cases { 0 } else { 1 }
  })
}

test "meat that keeps isn't lowered past its cutoff" {
  with_meat_that_keeps(30, "", () => {
    Peers.entries[0].order.cutoff = Clock.now()
    since = checkpoint()
    expect_two_days_to_leave([30])
    expect since.outgoing_calls("PUT").is_empty()
  })
}

test "meat that doesn't keep stays on order if it spares what a later evening needs" {
  with_meat_that_keeps(15, "", () => {
    Peers.entries[0].order.cutoff = Clock.now()
    add_order("B7", 9, use_by: 8)
    expect_two_days_to_leave([15, 3])
  })
}

test "the earliest delivery is lowered first, and one after the plan is left out" {
  with_usual_guests("", () => {
    for (day, cases) in [(7, 10), (9, 20), (12, 50)] { add_order("A{day}", cases, use_by: 28) }

    run = run_command("kitchen --days 3")
    expect run.exit_code == 0 and Peers.cases() == [4, 16, 50] and not run.stdout.contains("A12")
  })
}

test "a delivery that a reply moves past the plan is neither counted nor lowered again" {
  with_meat_that_keeps(30, "", () => {
    add_order("B7", 0, use_by: 28)
    add_order("B8", 30, use_by: 28)
    Peers.entries[0].revised = Order {
      ..Peers.entries[0].order,
      delivery: january(9),
      cutoff: eve_of(9),
    }

    Peers.entries[0].least = 20
    expect_two_days_to_leave([20, 2, 16])
  })
}

// Friday needs five cases, and so does the Friday after it.
test "whatever fails, meat that keeps ends at what's needed, and is never lowered below it" {
  with_thursday("2027-01-08,100\n2027-01-15,100", () => {
    write_file("kitchen/usual.csv", usual_sheet("0,0"))
    add_order("A8", 8, use_by: 26)
    add_order("B8", 8, use_by: 26, least: 4)
    Peers.cases_needed = 10
    _ = simulate(() => run_command("kitchen --days 2"))
    expect run_command("kitchen --days 2").exit_code == 0
    wait(1m)

    // If one butcher is down, the other's order is lowered instead.
    expect Peers.cases().sum() == 10
  })
}
