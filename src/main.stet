// standing-orders FOLDER [--days N]
//
// Amends a steakhouse's standing meat orders to suit its reservations. README.md describes the
// folder, and the settings that say where the butchers are.
import cli
import client
import io
import system
import time
import web { Http }
import ./amending
import ./butchers { Butchers }
import ./journal { Journal, can_apply }
import ./kitchen { Kitchen, Sheets }
import ./orders { Amendment, Exchange }
import ./plan { Plan, lines_of, no_doubt_is_left_out }
import ./report
import ./sheet

// An amendment's cutoff is always compared with the latest reading of the clock.
claim before Butchers.amend(_, _, now) { last Clock.now returned now }
claim before amending.withdraw(_, _, _, now) { last Clock.now returned now }

// Only these send amendments: the one that records them first, and the one that withdraws them.
claim never uses Butchers.amend except [amending.send, amending.withdraw]

// Nothing else reaches a butcher, settles a doubt or changes the journal's file.
claim never uses web.Client.send except [Butchers.amend, Butchers.list]
claim never uses amending.send except [amending.amend_cut]
claim never uses Journal.settle except [amending.send, amending.withdraw, amending.settle_listed]
claim never uses files except [files.read, io.make_folders, io.lock, Journal.record, Journal.settle]

// No butcher is called until the sheets have been accepted, with the day of the count.
claim before Butchers.list(_, _, _, _) { last read_kitchen returned _ }
claim before Butchers.amend(_, _, _) { last read_kitchen returned _ }
claim never uses network except [Butchers.amend, Butchers.list]

// Amends the open orders with both butchers, and prints the deliveries and what may run out.
data Options {
  folder: cli.File,        // has menu.csv, reservations.csv and stock.csv, and may have usual.csv
  days: kitchen.Days = 7,  // plan at most this many evenings, beginning with tonight
}

Options is cli.Cli { folder as "FOLDER" }

const exit_may_run_out: u8 = 1
const exit_local_problem: u8 = 2
const exit_butcher_problem: u8 = 3

type ProblemCode = u8 where it >= exit_local_problem

data Failure { exit_code: ProblemCode, message: Text }

fn local_problem(message: Str) -> Failure { Failure { exit_code: exit_local_problem, message } }

fn read_sheets(folder: Path) -> Sheets {
  menu = sheet.to_text(io.read("{folder}/menu.csv"))
  reservations = sheet.to_text(io.read("{folder}/reservations.csv"))

  // A link that leads nowhere is there but can't be read, so it isn't taken for a missing sheet.
  usual_file: Path = "{folder}/usual.csv"
  usual: Text? = if io.exists(usual_file) { sheet.to_text(io.read(usual_file)) } else { none }

  // The time is taken first, so that a save meanwhile can't put a new time on the old count.
  stock = io.open("{folder}/stock.csv")
  stock_saved = stock.stat().modified.moment()
  Sheets { menu, reservations, stock: sheet.to_text(stock.read_all()), stock_saved, usual }
}

fn read_kitchen(folder: Path, days: kitchen.Days) -> Kitchen {
  claim if succeeds { result.has_distinct_cuts() }

  // The plan begins today in Buenos Aires, and the count wasn't saved before that day began.
  claim if succeeds {
    last Clock.now returned now
      and last io.File.stat returned stock
      and result.first_day == time.date(now - 3h)
      and stock.modified.moment() >= result.first_day.start_of_day() + 3h
  }

  sheets = read_sheets(folder) catch e { fail local_problem(e.unquoted()) }
  kitchen.read(sheets, kitchen.date_in_buenos_aires(Clock.now()), days) catch e {
    fail local_problem("{e.file}: {e.reason}")
  }
}

fn amend_orders(
  state: Path,
  edit servers: Butchers,
  steakhouse: Kitchen,
) -> (Plan, List<Exchange>) {
  proved require steakhouse.has_distinct_cuts()

  // What's amended is the plan of both butchers' lists, and what's returned is the amended plan.
  claim before amending.amend_all(listed, journal, _) {
    any amending.list_and_settle(one, _, _, _) returned first {
      any amending.list_and_settle(other, _, _, _) returned second {
        lines = lines_of(:first, first, journal) + lines_of(:second, second, journal)
        one is :first
          and other is :second
          and listed.is_made_of(steakhouse, lines, journal.unsettled)
      }
    }
  }

  claim if succeeds {
    any amending.amend_all(listed, _, _) returned exchanges {
      exchanges == result.1 and amending.is_amended(result.0, listed, exchanges)
    }
  }

  // Every amendment that's still in doubt is in the plan, and so in the report.
  claim before amending.amend_all(listed, journal, _) {
    every doubt in journal.unsettled {
      any shown: Amendment {
        listed.has_doubt(shown) and can_apply(doubt, shown.butcher, shown.order)
      }
    }
  }

  // One that's said to be outside the plan is for a day outside it.
  claim before amending.amend_all(listed, _, _) {
    every doubt in listed.doubts_outside {
      not (steakhouse.first_day <= doubt.order.delivery <= steakhouse.last_day)
    }
  }

  // A list that was fetched before a doubt was settled might miss the amendment's effect.
  claim before amending.withdraw(_, _, _, _) { not Butchers.list called }

  var journal = Journal.open("{state}/unsettled.json")
  amending.withdraw_unsettled(edit journal, edit servers)

  // It needs both butchers' lists, since planning with only one would order the other's meat again.
  first = amending.list_and_settle(:first, steakhouse, edit journal, servers)
  second = amending.list_and_settle(:second, steakhouse, edit journal, servers)
  lines = lines_of(:first, first, journal) + lines_of(:second, second, journal)
  var plan = Plan(steakhouse, lines, journal.unsettled)
  proof no_doubt_is_left_out(plan, steakhouse, lines, journal.unsettled)
  exchanges = amending.amend_all(edit plan, edit journal, edit servers)
  (plan, exchanges)
}

// Runs take turns, so that each sees what the last one ordered. They don't go in the order that
// they came, so each plans from the sheets as they are when its turn begins.
fn amend_in_turn(
  folder: Path,
  days: kitchen.Days,
  edit servers: Butchers,
) -> (Plan, List<Exchange>) {
  claim before Journal.open(_) { io.lock returned _ }
  claim before amend_orders(_, _, steakhouse) {
    last read_kitchen returned latest and latest == steakhouse
  }

  claim if succeeds { last amend_orders returned amended and amended == result }

  _ = read_kitchen(folder, days)  // A mistake is reported without waiting, or making any folder.
  state: Path = "{folder}/state"
  io.make_folders(state)
  _lock = io.lock("{state}/lock")
  amend_orders(state, edit servers, read_kitchen(folder, days))
}

fn exit_code(plan: Plan, exchanges: [Exchange]) -> u8 {
  spec is_answered = (every exchange in exchanges { exchange.answer is :stands(_) })
    and plan.doubts_outside.is_empty()
    and (every line in plan.off_menu { line.unconfirmed is none })
    and every supply in plan.supplies {
      every line in supply.lines { line.unconfirmed is none }
    }

  claim result == if not is_answered { 3 } else if plan.may_run_out() { 1 } else { 0 }

  if exchanges.any(exchange => exchange.answer is not :stands(_)) or not plan.doubts().is_empty() {
    exit_butcher_problem
  } else if plan.may_run_out() {
    exit_may_run_out
  } else {
    0
  }
}

fn run(folder: Path, days: kitchen.Days) -> u8 {
  // The report and the exit code are both those of the plan as it was left by the amendments.
  claim if succeeds {
    last amend_in_turn returned (plan, exchanges)
      and result == exit_code(plan, exchanges)
      and any report.write(reported, listed, _) returned text {
        reported == plan and listed == exchanges and io.printed() == text.bytes
      }
  }

  var servers = butchers.from_env() catch e { fail local_problem("{e}") }
  (plan, exchanges) = amend_in_turn(folder, days, edit servers) catch e {
    fail match e {
      Failure(failure) => failure
      amending.NoList(problem) => Failure {
        exit_code: exit_butcher_problem,
        message: "can't get the {problem.butcher.name} butcher's orders: {problem.reason}",
      }
      journal.Damaged(damage) => local_problem("state/unsettled.json is damaged: {damage.reason}")
      io.Error(cause) => local_problem("{cause.unquoted()}. Some orders may have been amended")
    }
  }

  io.write_stdout(report.write(plan, exchanges, Clock.now())) catch e {
    fail local_problem("the report is incomplete: {e.unquoted()}")
  }

  exit_code(plan, exchanges)
}

fn main() -> u8 {
  // A run that stops early can't be taken for one that found every evening covered.
  claim every run(_, _) returned code { result == code }
  claim if run failed _ { result >= 2 }

  options = cli.read<Options>("standing-orders") catch e { return cli.report(e) }

  // The pool is quiet because each failed call is reported in the manager's own terms.
  with Http = client.new_pool(quiet: true) {
    run(options.folder.path(), options.days) catch failure {
      io.report(failure.exit_code, "standing-orders: {system.unquoted_line(failure.message)}")
    }
  }
}
