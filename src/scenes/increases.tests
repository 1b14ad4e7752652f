// What's asked of each butcher, and what's made of his answer.
import server/scenarios {
  Behavior, CommandResult, Peers, checkpoint, move_clock, run_command, set_peer_behavior,
}
import ../fake_butchers { FakeButchers, NewTotal }
import ../main { add_order, calls_to, eve_of, with_busy_friday, with_thursday }
import ../orders { Order }
import ../samples { january }

with scenarios
with Peers = FakeButchers {}

// ## Partial acceptance

test "when one butcher accepts part of an increase, the other is asked for the rest" {
  with_busy_friday(() => {
    stdout = """
      Plan for Thu 7 Jan to Fri 8 Jan

      Amendments:
        Fri 8 Jan  Lomo  first butcher   A8  asked for 4 cases in place of 1  it stands at 2 cases
        Fri 8 Jan  Lomo  second butcher  B8  asked for 3 cases in place of 1  accepted

      Confirmed deliveries:
        Fri 8 Jan  Lomo  first butcher   A8  2 cases of 10 kg  use by Fri 8 Jan  open
        Fri 8 Jan  Lomo  second butcher  B8  3 cases of 10 kg  use by Fri 8 Jan  open

      May run out: none

      May go to waste: none

      """
    expect run_command("kitchen") == CommandResult { stdout }
    expect Peers.cases() == [2, 3]
    expect run_command("kitchen").stdout.contains("Amendments: none")
  })
}

test "an increase that's turned away goes to the other butcher" {
  with_busy_friday(() => {
    set_peer_behavior("first", Behavior { path: "/orders/A8", response: :status(403) })
    run = run_command("kitchen")
    expect run.exit_code == 3 and run.stdout.contains("not amended: ") and Peers.cases() == [1, 4]
  })
}

test "an increase that meets someone else's change waits for the next run" {
  with_thursday("2027-01-08,60", () => {
    add_order("A8", 1)
    Peers.entries[0].trouble = :changed_once_listed
    run = run_command("kitchen")
    expect run.exit_code == 1 and Peers.cases() == [1]
    expect Peers.attempts.map(attempt => attempt.asked) == [NewTotal { cases: 3, version: 1 }]
    expect run.stdout.contains("A8  asked for 3 cases in place of 1  it stands at 1 case\n")
    expect run.stdout.contains("May run out:\n  Fri 8 Jan  Lomo  lacks 20 kg of 30 kg\n\n")

    expect run_command("kitchen").exit_code == 0 and Peers.cases() == [3]
  })
}

// ## Cutoffs

test "the increase with the earlier cutoff is sent first, and the report goes by the deliveries" {
  with_thursday("2027-01-08,40\n2027-01-09,60", () => {
    add_order("A8", 1)
    add_order("A9", 1)
    Peers.entries[1].order.cutoff = Peers.entries[0].order.cutoff - 1h
    run = run_command("kitchen")
    expect run.exit_code == 0 and Peers.cases() == [2, 3]
    expect calls_to("first") == ["A9 for 3", "A8 for 2"]
    expect run.stdout.contains("""
      Amendments:
        Fri 8 Jan  Lomo  first butcher  A8  asked for 2 cases in place of 1  accepted
        Sat 9 Jan  Lomo  first butcher  A9  asked for 3 cases in place of 1  accepted

      """)
  })
}

test "nothing is sent about an order once its cutoff has passed" {
  with_busy_friday(() => {
    move_clock(eve_of(8) - Clock.now())
    since = checkpoint()
    expect run_command("kitchen").exit_code == 1
    expect since.outgoing_calls("PUT").is_empty()
  })
}

test "a cutoff that passes during the run stops the retries" {
  with_busy_friday(() => {
    move_clock(eve_of(8) - 5s - Clock.now())
    set_peer_behavior("first", Behavior { path: "/orders/A8", response: :stall })
    since = checkpoint()
    expect run_command("kitchen").exit_code == 3
    expect since.outgoing_calls("PUT").size == 1
  })
}

// ## A reply with other terms

// Friday and Saturday need 20 kg each, and the only order takes these terms when it's raised.
fn expect_revision(revise: fn(Order) -> Order, delivery: Str, shortfall: Str) {
  with_thursday("2027-01-08,40\n2027-01-09,40", () => {
    add_order("A8", 1, use_by: 9)
    Peers.entries[0].revised = revise(Peers.entries[0].order)
    run = run_command("kitchen")
    expect run.exit_code == 1
    expect run.stdout.contains("deliveries:\n  {delivery}  open\n\nMay run out:\n  {shortfall}\n")
  })
}

test "an earlier use-by date in a reply is counted and printed" {
  expect_revision(
    order => Order { ..order, use_by: january(8) },
    "Fri 8 Jan  Lomo  first butcher  A8  2 cases of 10 kg  use by Fri 8 Jan",
    "Sat 9 Jan  Lomo  lacks 20 kg of 20 kg",
  )
}

test "a later delivery day in a reply is counted and printed" {
  expect_revision(
    order => Order { ..order, delivery: january(9), cutoff: eve_of(9) },
    "Sat 9 Jan  Lomo  first butcher  A8  2 cases of 10 kg  use by Sat 9 Jan",
    "Fri 8 Jan  Lomo  lacks 20 kg of 20 kg",
  )
}

test "a lighter case in a reply is counted and printed" {
  expect_revision(
    order => Order { ..order, case_kg: 8 },
    "Fri 8 Jan  Lomo  first butcher  A8  4 cases of 8 kg  use by Sat 9 Jan",
    "Sat 9 Jan  Lomo  lacks 8 kg of 20 kg",
  )
}

test "the other butcher makes up for meat that comes in lighter cases" {
  with_thursday("2027-01-08,80", () => {
    add_order("A8", 1)
    add_order("B8", 0)
    Peers.entries[0].revised = Order { ..Peers.entries[0].order, case_kg: 6 }
    expect run_command("kitchen").exit_code == 0 and Peers.cases() == [4, 2]
  })
}
