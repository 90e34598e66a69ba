"""Starts and calls the built server, for the scripts beside this file."""
import datetime, http.client, json, os, subprocess, time

ROLES = ["manager", "planner", "trackside", "controller"]
slowest = {}


def call(role, method, path, body=None, expected=200):
    connection = http.client.HTTPConnection("127.0.0.1", int(os.environ["PORT"]), timeout=120)
    headers = {"authorization": f"Bearer token-of-the-{role}", "content-type": "application/json"}
    payload, began = body and json.dumps(body), time.monotonic()
    connection.request(method, path, payload, headers)
    reply = connection.getresponse()
    text = reply.read()
    connection.close()
    route = f"{method} {path.split('?')[0].split('/')[-1]}"
    slowest[route] = max(slowest.get(route, 0), time.monotonic() - began)
    assert reply.status == expected, (method, path, reply.status, text[:300])
    return text and json.loads(text)


class Server:
    """Runs for the length of a `with` block, which ends by printing each route's slowest time."""

    def __enter__(self):
        self.start()
        return self

    def __exit__(self, *_):
        print({route: round(seconds, 2) for route, seconds in slowest.items()})
        self.kill()

    def start(self):
        tokens = {f"{role.upper()}_TOKENS": f"{role}:token-of-the-{role}" for role in ROLES}
        self.process = subprocess.Popen(
            [os.environ["PROGRAM"]], env={**os.environ, **tokens}, stderr=open("server.log", "a"))
        for _ in range(600):
            try:
                call("manager", "GET", "/places?from=2000-01-01")
                return
            except ConnectionError:
                time.sleep(0.1)
        self.kill()
        raise SystemExit("the server didn't start")

    def kill(self):
        self.process.kill()
        self.process.wait()


class Day:
    """One day's routes. The scripts give times in seconds since its midnight."""

    def __init__(self, date="2027-01-01"):
        self.date, self.path = date, f"/days/{date}"

    def stamp(self, record):
        """Returns the record with its times as the server takes them."""
        midnight = datetime.datetime.fromisoformat(self.date)
        return record | {field: (midnight + datetime.timedelta(seconds=record[field])).isoformat() + "Z"
                         for field in ["arrives", "departs", "at", "started", "ended"] if field in record}

    def as_sent(self, trains):
        return [train | {"calls": [self.stamp(each) for each in train["calls"]]} for train in trains]

    def plan(self, timetable):
        """Returns how many calls were saved."""
        sent = timetable | {"trains": self.as_sent(timetable["trains"])}
        return call("planner", "PUT", f"{self.path}/timetable", sent)["calls"]

    def report(self, reports):
        for first in range(0, len(reports), 1000):
            batch = [self.stamp(each) for each in reports[first:first + 1000]]
            call("trackside", "POST", f"{self.path}/reports", {"reports": batch})

    def post_incident(self, expected=201, **incident):
        """Returns its id."""
        return call("controller", "POST", f"{self.path}/incidents", self.stamp(incident), expected).get("id")

    def ask(self, path):
        return call("manager", "GET", f"{self.path}/{path}")

    def unexplained(self):
        return self.ask("unexplained?limit=1000")

    def losses(self):
        return self.ask("losses?limit=1000")["losses"]

    def tree(self, incident):
        return self.ask(f"incidents/{incident}/tree")["nodes"]

    def ranked_knock_on(self):
        places = call("manager", "GET", f"/places?from={self.date}")["places"]
        return sum(each["knock_on_seconds"] for each in places)
