// Calls the two butchers' servers, whose API is in README.md.
import error
import json { Json }
import net
import time { Date }
import web
import ./orders { Amendment, Answer, Butcher, Cases, Order, Setback }

// `time_lost` is how long this butcher's calls have taken in this run, if they didn't end with the
// order.
data Supplier { api: web.Client, time_lost: Duration = 0s }

pub type Butchers { first: Supplier, second: Supplier }

const retry = web.Retry { max_attempts: 3, statuses: [429, 500, 502, 503, 504], first_delay: 1s }

// This leaves room for three attempts of 10 s. A butcher's Retry-After is only obeyed within it.
const max_amendment_time = 1m

// A butcher who has lost this much time is sent no more, so that the other's cutoffs aren't missed.
const max_time_lost = 1m

// Returns a site's host, port and path, in a form that doesn't depend on how its URL was spelled.
fn location(site: web.Site) -> (Text, net.Port, Text) {
  to = site.destination() else panic("a site that's made from a URL connects to its host")
  (path, _) = to.path_and_query.cut('?')
  (to.host.lower_ascii().trim_suffix("."), to.port, path.trim_chars("/"))
}

// Each token goes only to its own butcher.
pub fn from_env() -> Butchers {
  first = web.from_env(url: "FIRST_BUTCHER_URL", bearer: "FIRST_BUTCHER_TOKEN")
  second = web.from_env(url: "SECOND_BUTCHER_URL", bearer: "SECOND_BUTCHER_TOKEN")

  // Each order would be counted twice, and then lowered as if it were a surplus.
  if location(first.site) == location(second.site) {
    fail error.other("both butchers have the same URL")
  }

  Butchers {
    first: Supplier { api: web.Client { ..first, retry } },
    second: Supplier { api: web.Client { ..second, retry } },
  }
}

fn Butchers.supplier(self, butcher: Butcher) -> edit Supplier {
  match butcher {
    :first => @first
    :second => @second
  }
}

pub fn Butchers.has_stalled(self, butcher: Butcher) -> Bool {
  claim result == ((if butcher is :first { @first.time_lost } else { @second.time_lost }) >= 1m)

  @supplier(butcher).time_lost >= max_time_lost
}

data Listing is Json { orders: List<Order> }

// Returns the butcher's orders that are delivered on these days.
pub fn Butchers.list(self, butcher: Butcher, first_day: Date, last_day: Date) -> List<Order> {
  // They're just those that this butcher listed, and none is there twice.
  claim if succeeds { result.all_distinct(order => order.id) }
  claim if succeeds {
    last web.Client.get_json<Listing>(client, _) returned listing
      and client.site == (if butcher is :first { @first.api.site } else { @second.api.site })
      and result == listing.orders
  }

  listing = @supplier(butcher).api.get_json<Listing>("/orders?from={first_day}&to={last_day}")
  if Set.of(listing.orders.map(order => order.id)).size != listing.orders.size {
    fail error.new(502, "an order is listed twice")
  }

  listing.orders
}

data NewTotal is Json { cases: Cases, version: Int }

fn read_answer(sent: Order, outcome: web.SendResult) -> Answer {
  // An order only stands as the butcher wrote it, in a reply that rules out any later effect.
  claim if result is :stands(order) {
    outcome is :response(response)
      and response.parse_json<Order>() == order
      and (order.id, order.cut) == (sent.id, sent.cut)
      and (response.status == 409 or (response.status == 200 and order.version > sent.version))
  }

  // It only counts as failed if no attempt can have had an effect.
  claim if result is :failed(_) { outcome.shows_not_done() }

  // A 404 says that the order is gone, whatever an earlier attempt may have done.
  claim result.is_gone() == (outcome.status() == 404)

  if outcome is :response(response) and response.status is 200 | 409 {
    order = response.parse_json<Order>() catch e {
      return :unknown(Setback { reason: e.operator_message() })
    }

    if order.id != sent.id or order.cut != sent.cut {
      return :unknown(Setback { reason: "it gave another order" })
    }

    // If the version stayed, a copy of the request that's still on its way could be applied.
    if response.status == 200 and order.version <= sent.version {
      return :unknown(Setback { reason: "the order's version didn't go up" })
    }

    return :stands(order)
  }

  setback = Setback { reason: outcome.describe(), is_gone: outcome.status() == 404 }
  if outcome.shows_not_done() { :failed(setback) } else { :unknown(setback) }
}

// Sends an amendment, and retries it until the cutoff at the latest. A retry of one that was
// applied gets a 409 with the order as it stands, which is how a lost reply is recovered.
pub fn Butchers.amend(edit self, amendment: Amendment, now: Moment) -> Answer {
  proved require not @has_stalled(amendment.butcher)

  // A call only counts against its own butcher, and not at all if he answers with the order.
  claim @first.time_lost == old @first.time_lost
    or (amendment.butcher is :first and result is not :stands(_))
  claim @second.time_lost == old @second.time_lost
    or (amendment.butcher is :second and result is not :stands(_))

  // Nothing is sent at or after the cutoff.
  claim if now >= amendment.order.cutoff { web.Client.send never called }

  // Every attempt asks that butcher for the same total, and names the version that it replaces.
  claim web.Client.send.calls.size <= 1
  claim before web.Client.send(client, _, request) {
    client.site
        == (if amendment.butcher is :first { old @first.api.site } else { old @second.api.site })
      and request.body is :json(text)
      and text == json.encode(NewTotal { cases: amendment.cases, version: amendment.order.version })
  }

  // It gives up by the cutoff, and soon enough for the other orders to have their turn.
  claim before web.Client.send(client, _, _) {
    client.retry is some(retries)
      and retries.time_limit is some(limit)
      and limit <= amendment.order.cutoff - now
      and limit <= 1m
  }

  claim if now < amendment.order.cutoff {
    last web.Client.send returned outcome and result == read_answer(amendment.order, outcome)
  } else {
    result is :failed(_)
  }

  order = amendment.order
  if not order.is_open(now) { return :failed(Setback { reason: "its cutoff has passed" }) }

  time_limit = min(order.cutoff - now, max_amendment_time)
  limited = web.Retry { ..retry, time_limit, keep_last_response: true }
  edit supplier = @supplier(amendment.butcher)
  api = web.Client { ..supplier.api, retry: limited }
  body = json.encode(NewTotal { cases: amendment.cases, version: order.version })
  call = web.Request { method: "PUT", body: :json(body) }
  started = Clock.monotonic()
  answer = read_answer(order, api.send("/orders/{order.id}", call))
  if answer is not :stands(_) { supplier.time_lost += Clock.monotonic() - started }
  answer
}
