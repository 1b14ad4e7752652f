// What goes on while an amendment isn't confirmed. generated_weeks.tests has a silent butcher too.
import json
import server/scenarios { Behavior, Peers, run_command, set_peer_behavior }
import ../fake_butchers { FakeButchers, NewTotal }
import ../main {
  add_order, book, expect_trouble, friday_lowered, with_busy_friday, with_thursday,
  with_two_surpluses, with_unanswered_decrease, with_usual_guests, write_menu,
}
import ../orders { Order }

with scenarios
with Peers = FakeButchers {}

const friday_raised = "Fri 8 Jan Lomo first butcher A8 1 or the 3 cases asked for counted as 1"

// ## What counts meanwhile

test "while an increase is in doubt, it isn't counted, and the other butcher isn't asked" {
  with_busy_friday(() => {
    Peers.replies_to_lose = 100
    run = run_command("kitchen")
    expect run.exit_code == 3 and Peers.cases() == [2, 1]
    expect run.stdout.contains("""
      Confirmed deliveries:
        Fri 8 Jan  Lomo  second butcher  B8  1 case of 10 kg  use by Fri 8 Jan  open

      Not confirmed:
        Fri 8 Jan  Lomo  first butcher  A8  1 or the 4 cases asked for  counted as 1

      May run out:
        Fri 8 Jan  Lomo  lacks 30 kg of 50 kg
      """)
  })
}

test "a reply that doesn't settle the order leaves it in doubt" {
  with_busy_friday(() => {
    raised = Order { ..Peers.entries[0].order, cases: 4 }
    body = each(
      "<html>",
      json.encode(raised),
      json.encode(Order { ..raised, id: "A9", version: 2 }),
      json.encode(Order { ..raised, cut: "Asado", version: 2 }),
    )
    set_peer_behavior("first", Behavior { path: "/orders/A8", body })
    run = run_command("kitchen")
    expect run.exit_code == 3 and run.stdout.contains("Not confirmed:") and Peers.cases()[1] == 1
  })
}

test "a decrease that's in doubt counts as made" {
  with_thursday("2027-01-08,40", () => {
    add_order("A8", 4)
    Peers.replies_to_lose = 100
    expect run_command("kitchen").stdout.contains("4 or the 2 cases asked for  counted as 2")
  })
}

test "a decrease that an earlier run left in doubt still counts as made" {
  with_thursday("2027-01-08,40", () => {
    add_order("A8", 4)
    Peers.entries[0].trouble = :holds
    expect run_command("kitchen").exit_code == 3

    book("2027-01-08,80")
    expect run_command("kitchen").stdout.contains("Fri 8 Jan  Lomo  lacks 20 kg of 40 kg")
  })
}

test "a doubt about a cut that has left the menu is still printed" {
  with_thursday("2027-01-08,20", () => {
    add_order("A8", 3)
    Peers.entries[0].trouble = :refuses(504)
    _ = expect_trouble(asked: ["A8 asked for 1 case"], unconfirmed: [friday_lowered])

    write_menu(["Asado"])
    book("2027-01-08,0")
    _ = expect_trouble(asked: [], deliveries: [], unconfirmed: [friday_lowered], lacking: [])
  })
}

// ## Who is asked meanwhile

test "a silent butcher is only sent the withdrawal, and the other is asked for another evening" {
  with_unanswered_decrease(() => {
    book("2027-01-08,20\n2027-01-09,80")
    Peers.entries[0].held = []
    _ = expect_trouble(asked: ["B9 asked for 4 cases"], unconfirmed: [friday_lowered], lacking: [])
    expect Peers.cases() == [3, 0, 0, 4]
    expect Peers.entries[0].held == [NewTotal { cases: 3, version: 1 }; 3]
    expect Peers.entries[1].held.is_empty()
  })
}

test "the other butcher makes up for an unconfirmed decrease, until it's withdrawn" {
  with_unanswered_decrease(() => {
    book("2027-01-08,60\n2027-01-09,20")
    _ = expect_trouble(asked: ["B8 asked for 2 cases"], unconfirmed: [friday_lowered], lacking: [])
    expect Peers.cases() == [3, 0, 2, 1]

    Peers.answer_again()
    run = run_command("kitchen")
    expect run.exit_code == 0 and Peers.cases() == [3, 0, 0, 1]
    expect run.stdout.contains("first butcher   A8  3 cases of 10 kg")
    expect run.stdout.ends_with("open\n\nMay run out: none\n\nMay go to waste: none\n")
  })
}

test "what the other butcher can't make up for is lacking" {
  with_unanswered_decrease(() => {
    book("2027-01-08,60\n2027-01-09,20")
    Peers.entries[2].most = 1
    report = expect_trouble(asked: ["B8 asked for 2 cases"], unconfirmed: [friday_lowered])
    expect report.contains("it stands at 1 case\n") and Peers.cases() == [3, 0, 1, 1]
    expect report.contains("May run out:\n  Fri 8 Jan  Lomo  lacks 10 kg of 30 kg\n\n")
  })
}

test "a silent butcher's other orders aren't lowered, and are still printed as open" {
  with_thursday("2027-01-08,40\n2027-01-09,20", () => {
    add_order("A8", 3)
    add_order("B8", 3)
    add_order("B9", 3)
    Peers.silence("second")
    report = expect_trouble(asked: ["A8 asked for 2 cases", "B8 asked for 0 cases"], unconfirmed: [
      "Fri 8 Jan Lomo second butcher B8 3 or the 0 cases asked for counted as 0",
    ])
    expect Peers.cases() == [2, 3, 3] and Peers.entries[2].held.is_empty()
    expect report.contains("second butcher  B9  3 cases of 10 kg  use by Sat 9 Jan  open\n")
    expect report.contains("May run out: none\n")
    expect report.ends_with("waste:\n  Sat 9 Jan  Lomo  20 kg left at its use-by date\n")
  })
}

test "if both butchers are silent, neither is asked anything new until they answer" {
  doubts: [Str] = [
    friday_lowered,
    "Sat 9 Jan Lomo second butcher B9 3 or the 1 case asked for counted as 1",
  ]
  with_two_surpluses(() => {
    for butcher in ["first", "second"] { Peers.silence(butcher) }
    _ = expect_trouble(asked: ["A8 asked for 1 case", "B9 asked for 1 case"], unconfirmed: doubts)
    if each(false, true) {
      book("2027-01-08,80\n2027-01-09,80")
      _ = expect_trouble(asked: [], unconfirmed: doubts)
      book("2027-01-08,20\n2027-01-09,20")
    }

    Peers.answer_again()
    expect run_command("kitchen").exit_code == 0 and Peers.cases() == [1, 0, 0, 1]

    // Each was withdrawn, and then amended.
    expect Peers.entries.map(entry => entry.order.version) == [3, 1, 1, 3]
  })
}

test "the other butcher's meat that keeps is lowered while one is silent" {
  with_usual_guests("", () => {
    add_order("A7", 10, use_by: 28)
    add_order("B8", 20, use_by: 28)
    Peers.silence("first")
    _ = expect_trouble(
      asked: ["A7 asked for 2 cases", "B8 asked for 16 cases"],
      unconfirmed: ["Thu 7 Jan Lomo first butcher A7 10 or the 2 cases asked for counted as 2"],
      lacking: [],
      command: "kitchen --days 2",
    )
    expect Peers.cases() == [10, 16]
  })
}

test "an unanswered increase isn't added twice, and doesn't hold up what's needed besides" {
  with_thursday("2027-01-08,60\n2027-01-09,40", () => {
    add_order("A8", 1)
    add_order("A9", 0)
    add_order("B8", 0)
    add_order("B9", 0)
    Peers.silence("first")
    _ = expect_trouble(
      asked: ["A8 asked for 3 cases", "B9 asked for 2 cases"],
      unconfirmed: [friday_raised],
      lacking: ["Fri 8 Jan Lomo lacks 20 kg of 30 kg"],
    )

    book("2027-01-08,80\n2027-01-09,20")
    _ = expect_trouble(
      asked: ["B8 asked for 1 case", "B9 asked for 1 case"],
      unconfirmed: [friday_raised],
      lacking: ["Fri 8 Jan Lomo lacks 20 kg of 40 kg"],
    )

    Peers.deliver_held(Clock.now())
    expect Peers.cases() == [3, 0, 1, 1]
  })
}

test "the other butcher's order isn't lowered for the cases of an unanswered increase" {
  with_thursday("2027-01-08,120", () => {
    add_order("A8", 1)
    add_order("B8", 3)
    Peers.silence("first")
    _ = expect_trouble(asked: ["A8 asked for 3 cases"], unconfirmed: [friday_raised])

    book("2027-01-08,60")
    _ = expect_trouble(asked: ["B8 asked for 2 cases"], unconfirmed: [friday_raised], lacking: [])
    expect Peers.cases() == [1, 2]
  })
}

test "a doubt doesn't spread to the other butcher's order with the same id" {
  with_thursday("2027-01-08,40", () => {
    write_menu(["Lomo", "Asado"])
    add_order("A8", 1, id: "1")
    Peers.entries[0].trouble = :holds
    expect run_command("kitchen").exit_code == 3

    add_order("B8", 1, cut: "Asado", id: "1")
    expect run_command("kitchen").exit_code == 3 and Peers.cases() == [1, 2]
  })
}

test "a doubt about one cut doesn't hold up another" {
  with_thursday("2027-01-08,40", () => {
    write_menu(["Lomo", "Asado"])
    add_order("A8", 1)
    add_order("B8", 1, cut: "asado")
    set_peer_behavior("first", Behavior { path: "/orders/A8", response: :stall })
    expect run_command("kitchen").exit_code == 3 and Peers.cases() == [1, 2]
  })
}
