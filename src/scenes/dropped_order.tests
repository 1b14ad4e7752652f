// An order whose amendment gets a 404 is gone. generated_weeks.tests also drops orders at random.
import server/scenarios { CommandResult, Peers, checkpoint, run_command }
import ../fake_butchers { FakeButchers }
import ../main { add_order, expect_trouble, with_thursday, with_usual_guests }
import ../orders { Cases }

with scenarios
with Peers = FakeButchers {}

test "an order isn't canceled in place of one that has been dropped" {
  with_thursday("2027-01-08,60", () => {
    add_order("A8", 3)
    add_order("B8", 3)
    Peers.entries[1].trouble = :dropped_once_listed
    stdout = """
      Plan for Thu 7 Jan to Fri 8 Jan

      Amendments:
        Fri 8 Jan  Lomo  second butcher  B8  asked for 0 cases in place of 3  not amended: answered 404

      Confirmed deliveries:
        Fri 8 Jan  Lomo  first butcher  A8  3 cases of 10 kg  use by Fri 8 Jan  open

      May run out: none

      May go to waste: none

      """
    expect run_command("kitchen") == CommandResult { exit_code: 3, stdout }
    expect Peers.entries[0].order.version == 1
  })
}

test "the other butcher is asked for a dropped order's cases, as well as for its increase" {
  (most, lacks): (Cases, [Str]) = each((3, []), (2, ["Fri 8 Jan Lomo lacks 10 kg of 30 kg"]))
  with_thursday("2027-01-08,60", () => {
    add_order("A8", 1)
    add_order("B8", 0)
    Peers.entries[0].trouble = :dropped_once_listed
    Peers.entries[1].most = most
    delivery = "Fri 8 Jan Lomo second butcher B8 {most} cases of 10 kg use by Fri 8 Jan open"
    since = checkpoint()
    _ = expect_trouble(deliveries: [delivery], lacking: lacks)
    expect since.outgoing_calls("PUT /orders/A8").size == 1 and Peers.cases()[1] == most
  })
}

test "an order that was lowered is raised again if the one that was to replace it is gone" {
  with_thursday("2027-01-08,40", () => {
    add_order("A8", 3)
    add_order("B8", 3)
    Peers.entries[0].trouble = :dropped_once_listed
    _ = expect_trouble(lacking: [])
    expect Peers.cases()[1] == 2 and Peers.entries[1].order.version == 3
  })
}

test "an order that was lowered before another's 404 is only raised for the plan's own evenings" {
  with_usual_guests("", () => {
    add_order("A7", 10, use_by: 28)
    add_order("B8", 20, use_by: 28)
    Peers.entries[1].trouble = :dropped_once_listed
    _ = expect_trouble(lacking: [], command: "kitchen --days 2")
    expect Peers.attempts.map(attempt => (attempt.at, attempt.asked.cases))
      == [(0, 2), (1, 16), (0, 4)]
    expect Peers.cases()[0] == 4
  })
}

test "a 404 for a decrease doesn't put that butcher's other deliveries last" {
  with_thursday("2027-01-09,20", () => {
    add_order("A8", 3, use_by: 9)
    add_order("A9", 0)
    add_order("B9", 0)
    Peers.entries[0].trouble = :dropped_once_listed
    _ = expect_trouble(lacking: [])
    expect Peers.cases()[1..] == [1, 0]
  })
}

test "an increase that may have had an effect before its 404 is neither counted nor ordered again" {
  with_thursday("2027-01-08,60", () => {
    add_order("A8", 1)
    add_order("B8", 0)
    Peers.entries[0].trouble = :holds_then_refuses(404)
    report = expect_trouble(asked: ["A8 asked for 3 cases"], unconfirmed: [
      "Fri 8 Jan Lomo first butcher A8 1 or the 3 cases asked for counted as 0",
    ])
    expect report.contains("Fri 8 Jan  Lomo  lacks 30 kg of 30 kg\n") and Peers.cases()[1] == 0

    Peers.entries[0].trouble = :dropped
    expect run_command("kitchen").exit_code == 0 and Peers.cases()[1] == 3
  })
}

test "the other butcher makes up for an order that's gone after a decrease that isn't confirmed" {
  with_thursday("2027-01-08,20", () => {
    add_order("A8", 3)
    add_order("B8", 0)
    Peers.entries[0].trouble = :holds_then_refuses(404)
    _ = expect_trouble(
      asked: ["A8 asked for 1 case", "B8 asked for 1 case"],
      unconfirmed: ["Fri 8 Jan Lomo first butcher A8 3 or the 1 case asked for counted as 0"],
      lacking: [],
    )
    expect Peers.cases()[1] == 1
  })
}
