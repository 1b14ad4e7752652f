// The two butchers' servers, as they behave on a good day.
import json
import server/scenarios { FakeResponse, PeerRequest, Peers }
import ./orders { Order }

pub data Entry { butcher: Text, order: Order }

pub shared type FakeButchers { pub entries: List<Entry> = [] }

pub fn FakeButchers.add(edit self, butcher: Str, order: Order) {
  @entries.push(Entry { butcher, order })
}

pub FakeButchers is Peers {
  fn respond(edit self, request: PeerRequest) -> FakeResponse {
    if request.header("authorization") != "Bearer {request.peer}-token" {
      return FakeResponse { status: 401 }
    }

    match request.route {
      ["GET", "orders"] => {
        listed = @entries
          .filter(entry => entry.butcher == request.peer)
          .map(entry => entry.order)
          .filter(order => is_asked_for(order, request))
        FakeResponse { body: "\{\"orders\":{json.encode(listed)}\}" }
      }
      else => FakeResponse { status: 404 }
    }
  }
}

fn is_asked_for(order: Order, request: PeerRequest) -> Bool {
  request.query["from"] <= "{order.delivery}" <= request.query["to"]
}
