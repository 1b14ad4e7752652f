// The two butchers' servers, as they behave on a good day.
import json
import server/scenarios { FakeResponse, PeerRequest, Peers }
import ./orders { Cases, Order }

// The butcher takes any total from `least` through `most`, and the nearest of those otherwise.
pub data Entry { butcher: Text, order: Order, least: Cases, most: Cases }

// `case_limit` is the most cases that all the orders together may ever have.
pub shared type FakeButchers {
  pub entries: List<Entry> = [],
  pub replies_to_lose: Int = 0,
  pub case_limit: Int? = none,
}

pub fn FakeButchers.add(
  edit self,
  butcher: Str,
  order: Order,
  least: Cases = 0,
  most: Cases = 100,
) {
  @entries.push(Entry { butcher, order, least, most })
}

// Returns the cases of each order, in the order that they were added.
pub fn FakeButchers.cases(self) -> List<Cases> { @entries.map(entry => entry.order.cases) }

// Returns the status of the response.
fn Entry.amend(edit self, request: PeerRequest) -> Int {
  cases = request.int_at("cases")  // This fails the test unless it's a whole number.
  expect cases >= 0
  if request.int_at("version") != @order.version or request.at >= @order.cutoff { return 409 }

  @order.cases = cases.clamp(min(@least, @order.cases), max(@most, @order.cases))
  @order.version += 1
  200
}

pub FakeButchers is Peers {
  fn respond(edit self, request: PeerRequest) -> FakeResponse {
    if request.header("authorization") != "Bearer {request.peer}-token" {
      return FakeResponse { status: 401 }
    }

    match request.route {
      ["GET", "orders"] => {
        listed = @entries
          .filter(entry => entry.butcher == request.peer)
          .map(entry => entry.order)
          .filter(order => is_asked_for(order, request))
        FakeResponse { body: "\{\"orders\":{json.encode(listed)}\}" }
      }
      ["PUT", "orders", id] => {
        at = @entries.find_where(entry => entry.butcher == request.peer and entry.order.id == id)
          else return FakeResponse { status: 404 }
        status = @entries[at].amend(request)
        if @case_limit is some(limit) { expect @cases().sum() <= limit }
        if @replies_to_lose > 0 {
          @replies_to_lose -= 1
          return FakeResponse { status: 0 }
        }

        FakeResponse { status, body: json.encode(@entries[at].order) }
      }
      else => FakeResponse { status: 404 }
    }
  }
}

fn is_asked_for(order: Order, request: PeerRequest) -> Bool {
  request.query["from"] <= "{order.delivery}" <= request.query["to"]
}
