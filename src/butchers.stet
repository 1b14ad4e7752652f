// Calls the two butchers' servers, whose API is in README.md.
import error
import json { Json }
import time { Date }
import web
import ./orders { Butcher, Order }

pub type Butchers { first: web.Client, second: web.Client }

const retry = web.Retry { max_attempts: 3, statuses: [429, 500, 502, 503, 504], first_delay: 1s }

// Each token goes only to its own butcher.
pub fn from_env() -> Butchers {
  first = web.from_env(url: "FIRST_BUTCHER_URL", bearer: "FIRST_BUTCHER_TOKEN")
  second = web.from_env(url: "SECOND_BUTCHER_URL", bearer: "SECOND_BUTCHER_TOKEN")
  Butchers { first: web.Client { ..first, retry }, second: web.Client { ..second, retry } }
}

fn Butchers.api(self, butcher: Butcher) -> read web.Client {
  match butcher {
    :first => @first
    :second => @second
  }
}

data Listing is Json { orders: List<Order> }

// Returns the butcher's orders that are delivered on these days.
pub fn Butchers.list(self, butcher: Butcher, first_day: Date, last_day: Date) -> List<Order> {
  listing = @api(butcher).get_json<Listing>("/orders?from={first_day}&to={last_day}")
  if Set.of(listing.orders.map(order => order.id)).size != listing.orders.size {
    fail error.new(502, "an order is listed twice")
  }

  listing.orders
}
