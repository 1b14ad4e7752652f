// What settles an amendment that isn't confirmed, and what becomes of one outside the plan.
import server/scenarios {
  Peers, checkpoint, move_clock, read_file, run_command, set_peer, write_file,
}
import ../fake_butchers { FakeButchers, Trouble }
import ../main {
  add_order, book, calls_to, eve_of, expect_trouble, save_stock, with_held_increase, with_thursday,
  write_menu,
}
import ../orders { Order }
import ../plain_report
import ../samples { SmallDay, january, midnight }

with scenarios
with Peers = FakeButchers {}

// The first butcher hasn't confirmed Saturday's decrease, and turns its withdrawal away. Then the
// plan ends on Friday, which needs two cases of each cut.
fn with_doubt_after_the_plan(story: fn()) {
  with_thursday("2027-01-09,20", () => {
    add_order("A9", 3, cut: "LOMO")
    Peers.silence("first")
    expect run_command("kitchen").exit_code == 3

    Peers.entries[0].trouble = :refuses(403)
    write_menu(["Lomo", "Asado"])
    book("2027-01-08,40")
    add_order("A8", 0)
    add_order("B8", 0)
    add_order("A8-2", 0, cut: "Asado")
    story()
  })
}

// Friday and Tuesday need a case each, and Tuesday's decrease has met this trouble.
fn with_doubt_about_tuesday(trouble: Trouble, story: fn()) {
  with_thursday("2027-01-08,20\n2027-01-12,20", () => {
    add_order("A8", 1)
    add_order("A12", 3)
    Peers.entries[1].trouble = trouble
    _ = expect_trouble(asked: ["A12 asked for 1 case"], unconfirmed: [
      "Tue 12 Jan Lomo first butcher A12 3 or the 1 case asked for counted as 1",
    ])
    story()
  })
}

fn expect_friday_to_grow() {
  book("2027-01-08,80\n2027-01-12,20")
  run = run_command("kitchen --days 2")
  expect run.exit_code == 0 and not run.stdout.contains("Not confirmed") and Peers.cases()[0] == 4
}

// ## Withdrawals and cutoffs

test "a withdrawal that's turned away settles nothing" {
  status = each(401, 403, 404, 429, 500)
  with_held_increase(() => {
    Peers.entries[0].trouble = :refuses(status)
    run = run_command("kitchen")
    expect run.exit_code == 3 and run.stdout.contains("Not confirmed:") and Peers.cases() == [1, 1]

    // Once the list shows that the increase has arrived, only the rest is ordered.
    Peers.deliver_held(Clock.now())
    Peers.entries[0].trouble = :refuses(403)
    expect run_command("kitchen").exit_code == 3 and Peers.cases() == [2, 3]
  })
}

test "an answer about one cut doesn't settle the same butcher's other cut" {
  with_thursday("2027-01-08,40", () => {
    write_menu(["Lomo", "Asado"])
    add_order("A8", 1)
    add_order("B8", 0)
    add_order("A8-2", 1, cut: "Asado")
    Peers.entries[0].trouble = :holds
    expect run_command("kitchen").exit_code == 3 and Peers.cases() == [1, 0, 2]

    Peers.entries[0].trouble = :refuses(403)
    expect run_command("kitchen").exit_code == 3
    Peers.deliver_held(Clock.now())
    expect Peers.cases() == [2, 0, 2]
  })
}

test "a doubt outlasts its cutoff by a minute, in case the butcher's clock is behind" {
  with_held_increase(() => {
    cutoff = Peers.entries[0].order.cutoff
    Peers.entries[1].order.cutoff = cutoff + 1h
    Peers.clock_lag = 59s
    move_clock(cutoff + 55s - Clock.now())
    since = checkpoint()
    expect run_command("kitchen").exit_code == 3 and since.outgoing_calls("PUT").is_empty()

    Peers.deliver_held(cutoff + 58s)
    move_clock(5s)
    expect run_command("kitchen").exit_code == 0 and Peers.cases() == [2, 3]
  })
}

// ## A doubt outside the plan

test "a run whose plan ends before a doubtful delivery keeps the doubt for later" {
  with_held_increase(() => {
    Peers.entries[0].trouble = :refuses(403)
    book("2027-01-07,0\n2027-01-08,100")
    expect run_command("kitchen --days 1").exit_code == 3
    expect run_command("kitchen").exit_code == 3 and Peers.cases() == [1, 1]
  })
}

test "a doubt after the plan's end stops its butcher's orders of that cut, and no others" {
  with_doubt_after_the_plan(() => {
    expect run_command("kitchen").exit_code == 3 and Peers.cases() == [3, 0, 2, 2]

    Peers.answer_again()
    book("2027-01-08,60")
    expect run_command("kitchen").exit_code == 0 and Peers.cases() == [3, 1, 2, 3]
  })
}

test "a doubt after the plan's end is printed, whether or not an evening lacks for it" {
  (guests, lacks): (Int, [Str]) = each((60, ["Fri 8 Jan Lomo lacks 20 kg of 30 kg"]), (20, []))
  with_doubt_about_tuesday(:refuses(504), () => {
    book("2027-01-08,{guests}\n2027-01-12,20")
    run = run_command("kitchen --days 2")
    row = "Tue 12 Jan  Lomo  first butcher  A12  3 or the 1 case asked for  after the plan"
    expect run.stdout.contains("\nNot confirmed:\n  {row}\n\n") and run.exit_code == 3
    expect run.stdout.contains("Amendments: none") and Peers.cases() == [1, 3]
    expect plain_report.rows_under("May run out", run.stdout).join("\n") == lacks.join("\n")
  })
}

test "a doubt about yesterday's delivery is printed until its cutoff is a minute past" {
  with_thursday("2027-01-07,20\n2027-01-09,0", () => {
    add_order("A7", 3, use_by: 9, cutoff: midnight(january(8)))
    Peers.silence("first")
    expect run_command("kitchen").exit_code == 3

    move_clock(midnight(january(8)) + 10s - Clock.now())
    save_stock("")
    book("2027-01-09,20")
    add_order("A9", 0)
    report = expect_trouble(asked: [], unconfirmed: [
      "Thu 7 Jan Lomo first butcher A7 3 or the 1 case asked for before the plan",
    ])
    expect report.contains("Sat 9 Jan  Lomo  lacks 10 kg of 10 kg\n")

    move_clock(1m)
    expect run_command("kitchen").exit_code == 0 and Peers.cases() == [3, 1]
  })
}

// The text is written out, so that a change to the journal's form can't go unnoticed.
test "a journal that an earlier release saved stops its butcher until he answers" {
  saved = `{"unsettled":[{"butcher":"first","order":{"id":"A12","version":1,"cut":"Lomo",`
    + `"delivery":"2027-01-12","use_by":"2027-01-12","cutoff":"2027-01-11T21:00:00.000Z",`
    + `"case_kg":10.000,"cases":3},"cases":1}]}`
  with_thursday("2027-01-08,60", () => {
    add_order("A8", 1)
    add_order("B8", 0)
    add_order("A12", 3)
    Peers.entries[2].trouble = :refuses(504)
    write_file("kitchen/state/unsettled.json", saved)
    _ = expect_trouble(
      asked: ["B8 asked for 2 cases"],
      unconfirmed: ["Tue 12 Jan Lomo first butcher A12 3 or the 1 case asked for after the plan"],
      lacking: [],
    )
    expect Peers.cases() == [1, 2, 3]
    expect calls_to("first") == ["A12 for 3"] and read_file("kitchen/state/unsettled.json") == saved

    Peers.answer_again()
    run = run_command("kitchen")
    expect run.exit_code == 0 and run.stdout.contains("Amendments: none")
    expect not run.stdout.contains("Not confirmed")
  })
}

// ## The butcher's list

test "a doubt after the plan's end is over if the list shows that its order has changed" {
  with_doubt_after_the_plan(() => {
    Peers.entries[0].order = Order {
      ..Peers.entries[0].order,
      version: 2,
      cut: "Lomo",
      delivery: january(7),
      use_by: january(7),
      cutoff: eve_of(7),
    }

    expect run_command("kitchen").exit_code == 0 and Peers.cases() == [3, 2, 0, 2]
  })
}

test "a doubt is over if its order has gone from the list for its day" {
  with_doubt_after_the_plan(() => {
    _ = Peers.entries.remove(0)
    book("2027-01-08,40\n2027-01-09,0")
    expect run_command("kitchen").exit_code == 0 and Peers.cases() == [2, 0, 2]
  })
}

test "a doubt stays settled in a shorter plan, once a run has seen that its order has gone" {
  with_doubt_about_tuesday(:refuses(504), () => {
    Peers.entries[1].trouble = :dropped
    book("2027-01-08,40\n2027-01-12,0")
    expect run_command("kitchen").exit_code == 0 and Peers.cases()[0] == 2
    expect_friday_to_grow()
  })
}

test "a doubt stays settled in a shorter plan, once a run has seen that its order has changed" {
  with_doubt_about_tuesday(:applies_then_refuses(504), () => {
    book("2027-01-08,40\n2027-01-12,20")
    run = run_command("kitchen")
    expect run.exit_code == 0 and Peers.cases() == [2, 1]
    expect run.stdout.contains("A12  1 case of 10 kg   use by Tue 12 Jan  open\n")
    expect_friday_to_grow()
  })
}

test "a doubt stays settled even if the run that saw it can't get the other butcher's list" {
  with_doubt_about_tuesday(:applies_then_refuses(504), () => {
    set_peer("second", :down)
    expect run_command("kitchen").stdout == ""
    set_peer("second", :ok)
    expect_friday_to_grow()
  })
}

// The doubtful order is dropped, or changes, or its butcher answers about it again.
type Event = run(days: SmallDay) | drop | change | answer

type Events = List<Event> where it.size <= 8
type DaysAhead = Int where 1 <= it <= 4

// Each run needs another case for tonight, from the butcher who left the doubt.
test "a butcher is stopped until some run has seen his doubt settled, and never after" (
  ahead: DaysAhead,
  events: Events,
) {
  doubtful = "{january(7 + ahead)},20"
  with_thursday(doubtful, () => {
    add_order("A{7 + ahead}", 3)
    add_order("A7", 0)
    Peers.entries[0].trouble = :refuses(504)
    expect run_command("kitchen").exit_code == 3

    var is_over = false, is_settled = false, needed = 0
    for event in events {
      match event {
        :drop => {
          Peers.entries[0].trouble = :dropped
          is_over = true
        }
        :change => {
          Peers.entries[0].order.cases = 1
          Peers.entries[0].order.version += 1
          is_over = true
        }
        :answer => if Peers.entries[0].trouble != :dropped { Peers.entries[0].trouble = none }
        :run(days) => {
          is_settled = is_settled or Peers.entries[0].trouble is none or (is_over and days > ahead)
          needed += 1
          book("{january(7)},{20 * needed}\n{doubtful}")
          run = run_command("kitchen --days {days}")
          expect Peers.cases()[1] == if is_settled { needed } else { 0 }

          // Whenever he's stopped, the report says why.
          expect run.stdout.count("3 or the 1 case asked for") == if is_settled { 0 } else { 1 }
          runs_out = Peers.entries[0].trouble == :dropped and days > ahead
          expect run.exit_code == if not is_settled { 3 } else if runs_out { 1 } else { 0 }
        }
      }
    }
  })
}
