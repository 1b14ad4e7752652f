// The two butchers' servers, which behave well unless a test gives an order some trouble.
import json
import time { Date }
import server/scenarios { FakeResponse, PeerRequest, Peers }
import ./orders { Cases, Order }

// What goes wrong with each amendment of one order.
pub type Trouble =
  | refuses(status: Int)  // It's turned away, and has no effect.
  | holds                 // It gets no reply, and only arrives when the test calls `deliver_held`.
  | stalls                // It has no effect, and is kept waiting until it's given up.
  | holds_then_refuses(status: Int)
  | applies_then_refuses(status: Int)
  | dropped              // It gets a 404, and the order isn't listed.
  | dropped_once_listed  // The order is dropped just after it's next listed.
  | changed_once_listed  // Its version goes up just after it's next listed, and that's all.

pub data NewTotal { cases: Int, version: Int }

// The butcher takes any total from `least` through `most`, and the nearest of those otherwise.
pub data Entry {
  butcher: Text,
  order: Order,
  least: Cases,
  most: Cases,
  trouble: Trouble? = none,
  delay: Duration = 0s,    // It takes this long to answer, or to be turned away.
  revised: Order? = none,  // The order takes these terms when it's amended.
  held: List<NewTotal> = [],
}

// An attempt at amending the entry at this position, with the entry as it was then.
pub data Attempt { at: Size, entry: Entry, asked: NewTotal }

// No increase may take a cut's deliveries on one day above `cases_needed`, and no decrease below.
pub shared type FakeButchers {
  pub entries: List<Entry> = [],
  pub attempts: List<Attempt> = [],
  pub replies_to_lose: Int = 0,
  pub cases_needed: Int? = none,
  pub clock_lag: Duration = 0s,  // how far the butchers' clocks are behind the kitchen's
}

pub fn FakeButchers.add(
  edit self,
  butcher: Str,
  order: Order,
  least: Cases = 0,
  most: Cases = 100,
) {
  @entries.push(Entry { butcher, order, least, most })
}

// The butcher still lists his orders, but neither applies nor answers any amendment.
pub fn FakeButchers.silence(edit self, butcher: Str, trouble: Trouble = :holds) {
  for edit entry in @entries {
    if entry.butcher == butcher { entry.trouble = trouble }
  }
}

pub fn FakeButchers.answer_again(edit self) {
  for edit entry in @entries { entry.trouble = none }
}

// Returns the cases of each order, in the order that they were added.
pub fn FakeButchers.cases(self) -> List<Cases> { @entries.map(entry => entry.order.cases) }

// Returns the cases of this cut that both butchers together deliver on this day.
pub fn FakeButchers.cases_of(self, cut: Str, delivery: Date) -> Int {
  @entries
    .filter(entry => entry.order.cut == cut and entry.order.delivery == delivery)
    .sum(entry => Int(entry.order.cases))
}

// Returns the status of the response.
fn Entry.amend(edit self, asked: NewTotal, now: Moment) -> Int {
  if asked.version != @order.version or now >= @order.cutoff { return 409 }

  if @revised is some(terms) {
    @order = Order { ..terms, cases: @order.cases, version: @order.version }
  }

  @order.cases = asked.cases.clamp(min(@least, @order.cases), max(@most, @order.cases))
  @order.version += 1
  200
}

fn FakeButchers.amend(edit self, at: Size, asked: NewTotal, now: Moment) -> Int {
  order = @entries[at].order
  had = @cases_of(order.cut, order.delivery)
  status = @entries[at].amend(asked, now - @clock_lag)
  if @cases_needed is some(needed) {
    expect min(had, needed) <= @cases_of(order.cut, order.delivery) <= max(had, needed)
  }

  status
}

// Lets the amendments that were held arrive, at this time by the kitchen's clock.
pub fn FakeButchers.deliver_held(edit self, now: Moment) {
  for at in 0..@entries.size {
    for asked in replace(edit @entries[at].held, []) { _ = @amend(at, asked, now) }
  }
}

pub FakeButchers is Peers {
  fn respond(edit self, request: PeerRequest) -> FakeResponse {
    if request.header("authorization") != "Bearer {request.peer}-token" {
      return FakeResponse { status: 401 }
    }

    match request.route {
      ["GET", "orders"] => {
        listed = @entries.filter(entry => entry.is_listed_for(request)).map(entry => entry.order)
        for edit entry in @entries {
          if entry.is_listed_for(request) { entry.after_listing() }
        }

        FakeResponse { body: "\{\"orders\":{json.encode(listed)}\}" }
      }
      ["PUT", "orders", id] => {
        at = @entries.find_where(entry => entry.butcher == request.peer and entry.order.id == id)
          else return FakeResponse { status: 404 }

        // This fails the test unless the cases are a whole number.
        asked = NewTotal { cases: request.int_at("cases"), version: request.int_at("version") }
        expect asked.cases >= 0
        @attempts.push(Attempt { at, entry: @entries[at], asked })
        delay_ms = @entries[at].delay.ms()
        match @entries[at].trouble {
          some(:refuses(status)) => return FakeResponse { status, delay_ms }
          some(:applies_then_refuses(status)) => {
            _ = @amend(at, asked, request.at)
            return FakeResponse { status }
          }
          some(:stalls) => return FakeResponse { status: 504, delay_ms: 60_000 }
          some(:dropped | :dropped_once_listed) => return FakeResponse { status: 404 }
          some(:holds_then_refuses(status)) if not @entries[at].held.is_empty() => {
            return FakeResponse { status }
          }
          some(:holds | :holds_then_refuses(_)) => {
            @entries[at].held.push(asked)
            return FakeResponse { status: 0 }
          }
          some(:changed_once_listed) | none => {}
        }

        status = @amend(at, asked, request.at)
        if @replies_to_lose > 0 {
          @replies_to_lose -= 1
          return FakeResponse { status: 0 }
        }

        FakeResponse { status, body: json.encode(@entries[at].order), delay_ms }
      }
      else => FakeResponse { status: 404 }
    }
  }
}

fn Entry.is_listed_for(self, request: PeerRequest) -> Bool {
  @butcher == request.peer
    and @trouble != :dropped
    and request.query["from"] <= "{@order.delivery}" <= request.query["to"]
}

fn Entry.after_listing(edit self) {
  if @trouble == :dropped_once_listed { @trouble = :dropped }
  if @trouble == :changed_once_listed {
    @order.version += 1
    @trouble = none
  }
}
