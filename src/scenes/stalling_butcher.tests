// A butcher who stalls can't use up the other's cutoffs.
import server/scenarios {
  Behavior, Peers, checkpoint, run_command, set_peer_behavior, start_command,
}
import ../fake_butchers { FakeButchers }
import ../main { add_order, book, calls_to, with_busy_friday, with_thursday, write_menu }
import ../orders { Butcher, Cases }
import ../plain_report

with scenarios
with Peers = FakeButchers {}

const five_cuts: List<Text> = ["Asado", "Bife", "Cuadril", "Lomo", "Matambre"]

// Each cut has 3 cases from the first butcher on Friday, and 1 from the second on Saturday.
fn with_five_cuts(reservations: Str, story: fn()) {
  with_thursday(reservations, () => {
    write_menu(five_cuts)
    for at, cut in five_cuts {
      add_order("A8-{at}", 3, cut: cut)
      add_order("B9-{at}", 1, cut: cut)
    }

    story()
  })
}

// From now on the first butcher keeps each amendment waiting, and the second has two minutes left.
fn stall_before_cutoffs() {
  Peers.silence("first", :stalls)
  Peers.attempts = []
  for at in 0..Peers.entries.size {
    if Peers.entries[at].butcher == "second" { Peers.entries[at].order.cutoff = Clock.now() + 2m }
  }
}

fn friday_doubts(count: Size) -> List<Text> {
  List.filled_by(count, at => {
    "Fri 8 Jan {five_cuts[at]} first butcher A8-{at} 3 or the 1 case asked for counted as 1"
  })
}

const kept_back = "not amended: the butcher isn't answering"

// ## One call

test "a butcher who says to come back in an hour doesn't cost the other's cutoff" {
  status = each(429, 503)
  with_busy_friday(() => {
    Peers.entries[1].order.cutoff = Clock.now() + 30m
    headers: List<(Text, Text)> = [("retry-after", "3600")]
    set_peer_behavior("first", Behavior { path: "/orders/A8", response: :status(status), headers })
    exit_code = start_command("kitchen").wait_for_exit(3h)
    expect Peers.cases() == [1, 4] and exit_code == 3
  })
}

test "a butcher who stalls, or asks for a short wait, is tried three times" {
  behavior = each(
    Behavior { response: :stall },
    Behavior { response: :status(429), headers: [("retry-after", "20")] },
  )
  with_busy_friday(() => {
    set_peer_behavior("first", Behavior { ..behavior, path: "/orders/A8" })
    since = checkpoint()
    expect run_command("kitchen").exit_code == 3
    expect since.outgoing_calls("PUT /orders/A8").size == 3
  })
}

type Seconds = Int where 0 <= it <= 40_000

// A run makes at most three calls to the first butcher: a withdrawal, a list and an increase.
test "no call holds up a run for over a minute, however long a butcher asks or takes" (
  asked: Seconds,
  delay: Seconds?,
  is_in_doubt: Bool,
) {
  path = each("/", "/orders/A8")
  status = each(429, 503)
  with_busy_friday(() => {
    if is_in_doubt {
      Peers.entries[0].trouble = :holds
      expect run_command("kitchen").exit_code == 3
    }

    set_peer_behavior("first", Behavior {
      path,
      response: :status(status),
      headers: [("retry-after", "{asked}")],
      delay: Duration.from_seconds(delay else 0),
    })

    expect start_command("kitchen").wait_for_exit(3m) == 3
  })
}

// ## His minute in all

test "a butcher who has stalled for a minute is sent no more amendments, until the next run" {
  with_five_cuts("2027-01-08,20\n2027-01-09,80", () => {
    stall_before_cutoffs()
    run = run_command("kitchen")
    expect Peers.cases() == [3, 4, 3, 4, 3, 4, 3, 4, 3, 4]
    expect calls_to("first") == ["A8-0 for 1", "A8-1 for 1"]
    expect run.exit_code == 3 and run.stdout.contains("May run out: none\n")
    expect plain_report.rows_under("Not confirmed", run.stdout) == friday_doubts(2)
    for at in 2..5 {
      order = "Fri 8 Jan {five_cuts[at]} first butcher A8-{at}"
      expect plain_report.rows_under("Amendments", run.stdout)
        .has("{order} asked for 1 case in place of 3 {kept_back}")
      expect plain_report.rows_under("Confirmed deliveries", run.stdout)
        .has("{order} 3 cases of 10 kg use by Fri 8 Jan open")
    }

    Peers.answer_again()
    Peers.attempts = []
    expect run_command("kitchen").exit_code == 0 and Peers.cases() == [1, 4, 1, 4, 1, 4, 1, 4, 1, 4]
    expect calls_to("first").filter(call => call.ends_with("for 3")) == ["A8-0 for 3", "A8-1 for 3"]
  })
}

test "a butcher who has stalled for a minute is sent no more withdrawals, and those stay in doubt" {
  with_five_cuts("2027-01-08,20\n2027-01-09,20", () => {
    Peers.silence("first")
    earlier = run_command("kitchen")
    expect earlier.exit_code == 3
    expect plain_report.rows_under("Not confirmed", earlier.stdout) == friday_doubts(5)

    book("2027-01-08,20\n2027-01-09,80")
    stall_before_cutoffs()
    run = run_command("kitchen")
    expect Peers.cases() == [3, 4, 3, 4, 3, 4, 3, 4, 3, 4]
    expect calls_to("first") == ["A8-0 for 3", "A8-1 for 3"]
    expect run.exit_code == 3 and run.stdout.contains("May run out: none\n")
    expect plain_report.rows_under("Not confirmed", run.stdout) == friday_doubts(5)
  })
}

test "the other butcher is asked for an increase that's kept back from one who has stalled" {
  with_five_cuts("2027-01-08,20\n2027-01-09,20", () => {
    add_order("A9", 0, cut: "Matambre")
    Peers.entries[9].order.cases = 0
    stall_before_cutoffs()
    run = run_command("kitchen")
    expect run.stdout.contains("asked for 1 case in place of 0  {kept_back}\n")
    expect run.stdout.contains("May run out: none\n") and Peers.cases()[9..] == [1, 0]
  })
}

test "the minute is up at 60 s, and not before" {
  (delay, calls) = each((5_900ms, 11), (6s, 10))
  with_thursday("2027-01-08,0", () => {
    for at in 0..12 {
      add_order("A8-{at}", 1)
      Peers.entries[at].delay = delay
    }

    Peers.silence("first", :refuses(403))
    expect run_command("kitchen").exit_code == 3 and calls_to("first").size == calls
  })
}

type FewSeconds = Int where 0 <= it <= 70

// He takes some time to turn each attempt away, and then asks for a wait.
test "however he stalls, a butcher's amendments hold up a run for under two minutes" (
  waits: [(FewSeconds, FewSeconds); 5],
) {
  with_five_cuts("2027-01-08,20\n2027-01-09,20", () => {
    for at, (delay, asked) in waits {
      set_peer_behavior("first", Behavior {
        path: "/orders/A8-{at}",
        response: :status(429),
        headers: [("retry-after", "{asked}")],
        delay: Duration.from_seconds(delay),
      })
    }

    expect start_command("kitchen").wait_for_exit(2m) == 3
  })
}

// A butcher takes 8 s to answer or to refuse, and a stalled call is given up after some 32 s.
table Manner | seconds_lost: Int {
  answers    | 0
  refuses    | 8
  stalls     | 32
}

// How a butcher treats one order, and whether an earlier run left its decrease in doubt.
data Treatment { manner: Manner, is_in_doubt: Bool }

// Each cut has an order from each butcher.
type Treatments = List<[Treatment; 2]> where 1 <= it.size <= 8

test "each butcher is called just until he has lost a minute, whatever the calls are for" (
  cuts: Treatments,
) {
  with_thursday("2027-01-08,20\n2027-01-09,20", () => {
    write_menu(List.filled_by(cuts.size, at => "cut {at}"))
    for at, treatments in cuts {
      for butcher, name in ["A8", "B9"] {
        cases: Cases = if treatments[butcher].is_in_doubt { 3 } else { 1 }
        add_order(name, cases, cut: "cut {at}", id: "{at}")
      }
    }

    for butcher in Butcher.all { Peers.silence(butcher.name) }
    _ = run_command("kitchen")
    for at in 0..Peers.entries.size {
      Peers.entries[at].order.cases = 3
      Peers.entries[at].delay = 8s
      Peers.entries[at].trouble = match cuts[at / 2][at % 2].manner {
        :answers => none
        :refuses => :refuses(403)
        :stalls => :stalls
      }
    }

    Peers.attempts = []
    report = run_command("kitchen").stdout
    var kept = 0, doubts = 0
    for butcher in Butcher.all {
      var own = cuts.map(treatments => treatments[Int(butcher)]), lost = 0, calls = List<Text>()
      for at, edit order in own {
        if not order.is_in_doubt or lost >= 60 { continue }
        calls.push("{at} for 3")
        lost += order.manner.seconds_lost
        order.is_in_doubt = order.manner is not :answers
      }

      for at, order in own {
        if order.is_in_doubt {
          doubts += 1
        } else if lost >= 60 {
          kept += 1
        } else {
          calls.push("{at} for 1")
          lost += order.manner.seconds_lost
          if order.manner is :stalls { doubts += 1 }
        }
      }

      expect calls_to(butcher.name) == calls
    }

    expect report.count(kept_back) == kept and report.count("counted as") == doubts
  })
}
