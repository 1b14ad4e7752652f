// A retried increase is never added twice, whatever fails and however runs overlap.
import tasks
import server/scenarios {
  Behavior, Peers, check_concurrent, checkpoint, move_clock, run_command, set_peer,
  set_peer_behavior, start_command, wait,
}
import ../fake_butchers { FakeButchers }
import ../main {
  add_order, book, eve_of, with_busy_friday, with_held_increase, with_thursday,
  with_unanswered_decrease, write_menu,
}
import ../samples { january }

with scenarios
with Peers = FakeButchers {}

// Each cut needs five cases on Friday, and five more on Saturday. Three of those fall short, and
// the first butcher can't fill two of them. Saturday has too much Asado. Both use the same ids.
fn with_busy_week(story: fn()) {
  with_thursday("2027-01-08,100\n2027-01-09,100", () => {
    write_menu(["Lomo", "Asado"])
    add_order("A8", 1, most: 2, id: "1")
    add_order("A9", 1, id: "2")
    add_order("A8", 1, cut: "Asado", most: 1, id: "3")
    add_order("A9", 4, cut: "Asado", id: "4")
    add_order("B8", 1, cut: "Asado", id: "1")
    add_order("B9", 4, cut: "Asado", least: 3, id: "2")
    add_order("B8", 1, id: "3")
    add_order("B9", 1, id: "4")
    Peers.cases_needed = 5
    story()
  })
}

// A doubt that was forgotten would now send the increase to the first butcher too.
fn find_more_meat() {
  for at in 0..Peers.entries.size { Peers.entries[at].most = 100 }
}

fn expect_week_to_settle() {
  expect run_command("kitchen").exit_code == 0
  wait(1m)
  for cut in ["Lomo", "Asado"] {
    expect Peers.cases_of(cut, january(8)) == 5 and Peers.cases_of(cut, january(9)) == 5
  }
}

// ## Lost and late calls

test "an increase whose reply is lost is sent again, and added once" {
  with_busy_friday(() => {
    Peers.replies_to_lose = 2
    expect run_command("kitchen").exit_code == 0
    expect Peers.cases() == [2, 3]
  })
}

test "a retry that's turned away doesn't show that the first attempt failed" {
  status = each(403, 429)
  with_busy_friday(() => {
    Peers.entries[0].trouble = :holds_then_refuses(status)
    expect run_command("kitchen").exit_code == 3
    Peers.deliver_held(Clock.now())
    expect Peers.cases() == [2, 1]
  })
}

test "an increase that's still on its way is withdrawn before the next run orders elsewhere" {
  with_busy_friday(() => {
    set_peer_behavior("second", Behavior { path: "/orders/B8", response: :late(30s) })
    expect run_command("kitchen").exit_code == 3 and Peers.cases() == [2, 1]

    // The first butcher finds more meat before the second has acted.
    Peers.entries[0].most = 100
    set_peer_behavior("second", Behavior { path: "/orders/B8" })
    expect run_command("kitchen").exit_code == 0
    wait(1m)
    expect Peers.cases() == [4, 1]
  })
}

test "an increase isn't ordered elsewhere until its doubt is settled, by an answer or by the cutoff" {
  with_thursday("2027-01-09,100", () => {
    add_order("A8", 1, use_by: 9)
    set_peer_behavior("first", Behavior { path: "/orders/A8", response: :status(500) })
    expect run_command("kitchen").exit_code == 3

    add_order("B9", 1)
    run = run_command("kitchen")
    expect run.exit_code == 3 and run.stdout.contains("Not confirmed:") and Peers.cases() == [1, 1]

    move_clock(eve_of(8) + 1m - Clock.now())
    expect run_command("kitchen").exit_code == 0 and Peers.cases() == [1, 4]
  })
}

// ## Simulated faults

test "whatever fails, the increase is added once, even if the first butcher then finds more" {
  most_later = each(2, 100)
  with_busy_friday(() => {
    simulate(() => {
      _ = run_command("kitchen")
      Peers.entries[0].most = most_later
      _ = run_command("kitchen")
    })

    expect run_command("kitchen").exit_code == 0
    expect Peers.cases().sum() == 5
  })
}

test "whatever fails, each cut gets what it needs each day, and no more" {
  finds_more = each(false, true)
  with_busy_week(() => {
    simulate(() => {
      _ = run_command("kitchen")
      if finds_more { find_more_meat() }
      _ = run_command("kitchen")
    })

    expect_week_to_settle()
  })
}

test "whatever fails while two cuts' doubts are withdrawn, neither increase is added twice" {
  with_busy_week(() => {
    for at in [4, 6] { Peers.entries[at].trouble = :holds }
    expect run_command("kitchen").exit_code == 3

    for at in [4, 6] { Peers.entries[at].trouble = none }
    find_more_meat()
    _ = simulate(() => run_command("kitchen"))
    Peers.deliver_held(Clock.now())
    expect_week_to_settle()
  })
}

test "whatever fails while an increase is in doubt, the other butcher covers just the next day" {
  with_held_increase(() => {
    book("2027-01-08,100\n2027-01-09,100")
    add_order("A9", 1)
    add_order("B9", 1)
    _ = simulate(() => run_command("kitchen"))
    expect run_command("kitchen").exit_code == 3
    wait(1m)
    expect Peers.cases() == [1, 1, 1, 4]

    find_more_meat()
    Peers.answer_again()
    Peers.deliver_held(Clock.now())
    expect run_command("kitchen").exit_code == 0 and Peers.cases() == [4, 1, 1, 4]
  })
}

// ## Runs take turns

// Waiting runs don't go in order, so one with older sheets could undo what a later one has ordered.
test "a run that waits its turn plans for the bookings as they are by then" {
  with_thursday("2027-01-08,40", () => {
    add_order("A8", 2)
    set_peer("second", :slow(2s))
    earlier = start_command("kitchen")
    wait(500ms)

    book("2027-01-08,20")
    waiting = start_command("kitchen")
    wait(500ms)

    book("2027-01-08,40")
    expect earlier.wait_for_exit(1m) == 0 and waiting.wait_for_exit(1m) == 0
    expect Peers.cases() == [2]
  })
}

test "of two runs at once, one makes every amendment" {
  with_busy_friday(() => {
    since = checkpoint()
    runs = simulate(only: [], () => tasks.map_index(2, _ => run_command("kitchen")))
    expect runs.all(run => run.exit_code == 0) and Peers.cases() == [2, 3]
    expect since.outgoing_calls("PUT").size == 2
  })
}

test "of two runs at once beside a silent butcher, one raises the other's order" {
  with_unanswered_decrease(() => {
    book("2027-01-08,60\n2027-01-09,20")
    since = checkpoint()
    runs = simulate(only: [], () => tasks.map_index(2, _ => run_command("kitchen")))
    expect runs.all(run => run.exit_code == 3) and Peers.cases() == [3, 0, 2, 1]
    expect since.outgoing_calls("PUT /orders/B8").size == 1 and Peers.entries[1].held.is_empty()
  })
}

test "a second run at any point of the first has the same effect as one after it" {
  with_busy_week(() => check_concurrent("kitchen", "kitchen"))
}

test "two runs at once, with flaky butchers, add the increase once" {
  with_busy_friday(() => {
    set_peer("first", :flaky(30), optional: true)
    set_peer("second", :flaky(30), optional: true)
    _ = simulate(only: [], () => tasks.map_index(2, _ => run_command("kitchen")))

    set_peer("first", :ok)
    set_peer("second", :ok)
    expect run_command("kitchen").exit_code == 0
    wait(1m)
    expect Peers.cases().sum() == 5
  })
}

type Millis = Int where 0 <= it <= 5_000

// A simulation of runs this long tries few orders, so the times at which they start are generated.
test "three runs that overlap, with flaky butchers, add each increase once" (starts: [Millis; 3]) {
  with_busy_week(() => {
    set_peer("first", :flaky(20), optional: true)
    set_peer("second", :flaky(20), optional: true)
    codes = tasks.map_index(3, at => {
      wait(Duration.from_ms(starts[at]))
      code = run_command("kitchen").exit_code
      find_more_meat()
      code
    })

    expect codes.all(code => code is 0 | 3)
    set_peer("first", :ok)
    set_peer("second", :ok)
    expect_week_to_settle()
  })
}
