"""Two stand-in butchers on the loopback address, and the program's run against them, for the scripts in test/ and slow/."""
import datetime
import http.server
import json
import os
import subprocess
import threading
import time
import urllib.parse
from kitchen import BUENOS_AIRES, NOW, day


def order(id, cut, delivery, keeps, case_kg, cases):
    """Returns an order that's delivered in `delivery` days. Its cutoff is 12 hours before this time of that day."""
    cutoff = NOW + datetime.timedelta(days=delivery, hours=-12)
    return {
        "id": id, "version": 1, "cut": cut, "delivery": day(delivery), "use_by": day(delivery + keeps),
        "cutoff": cutoff.isoformat(timespec="seconds"), "case_kg": case_kg, "cases": cases,
    }


class Handler(http.server.BaseHTTPRequestHandler):
    def do_GET(self):
        query = dict(urllib.parse.parse_qsl(urllib.parse.urlsplit(self.path).query))
        listed = [each for each in self.server.orders.values() if query["from"] <= each["delivery"] <= query["to"]]
        self.reply(200, {"orders": listed})

    def do_PUT(self):
        asked = json.loads(self.rfile.read(int(self.headers["Content-Length"])))
        found = self.server.orders[self.path.removeprefix("/orders/")]
        if found["id"] in self.server.dropped:
            return self.reply(404, {})

        assert isinstance(asked["cases"], int)
        assert datetime.datetime.now(BUENOS_AIRES) < datetime.datetime.fromisoformat(found["cutoff"])
        if self.server.is_silent:
            self.server.ignored.append((found["id"], asked["cases"]))
            return time.sleep(self.server.stall_seconds)

        if asked["version"] != found["version"]:
            return self.reply(409, found)

        found["cases"] = min(asked["cases"], self.server.most[found["id"]])
        found["version"] += 1
        if self.server.replies_to_lose > 0:
            self.server.replies_to_lose -= 1
        else:
            self.reply(200, found)

    def reply(self, status, value):
        assert self.headers["Authorization"] == f"Bearer {self.server.token}"
        body = json.dumps(value).encode()
        self.send_response(status)
        self.send_header("Content-Length", str(len(body)))
        self.end_headers()
        self.wfile.write(body)

    def log_message(self, *_):
        pass


class Butcher(http.server.ThreadingHTTPServer):
    """Serves these orders until the script ends, and adds at most `spare` cases to each."""

    def __init__(self, token, orders, spare):
        super().__init__(("127.0.0.1", 0), Handler)
        self.token = token
        self.url = f"http://127.0.0.1:{self.server_port}"
        self.orders = {each["id"]: each for each in orders}
        self.most = {each["id"]: each["cases"] + spare for each in orders}
        self.replies_to_lose = 0
        self.is_silent = False  # He hangs up on each amendment, and only notes it in `ignored`.
        self.stall_seconds = 0  # He keeps it waiting this long first.
        self.ignored = []
        self.dropped = set()  # These ids are listed, but their amendments get a 404.
        threading.Thread(target=self.serve_forever, daemon=True).start()

    def cases(self):
        return [each["cases"] for each in self.orders.values()]


def daily_butcher(name, cuts, cases, spare, keeps=0, case_kg=10, days=30):
    """Returns a butcher who delivers every cut every day from tomorrow on. "A-0-1" is A's first cut for tomorrow."""
    orders = [order(f"{name}-{at}-{n}", cut, n, keeps, case_kg, cases) for at, cut in enumerate(cuts) for n in range(1, days + 1)]
    return Butcher(name, orders, spare)


def run(first, second, *options):
    settings = {
        "FIRST_BUTCHER_URL": first.url, "FIRST_BUTCHER_TOKEN": first.token,
        "SECOND_BUTCHER_URL": second.url, "SECOND_BUTCHER_TOKEN": second.token,
    }
    command = [os.environ["PROGRAM"], "kitchen", *options]
    return subprocess.run(command, env={**os.environ, **settings}, stdout=subprocess.PIPE, encoding="utf-8")


def run_month(first, second):
    """Runs the longest plan, and prints how long that took. The result also has that time, as `seconds`."""
    started = time.monotonic()
    result = run(first, second, "--days", "31")
    result.seconds = time.monotonic() - started
    print(f"{result.stdout.count('in place of')} amendments in {result.seconds:.1f} s")
    return result
