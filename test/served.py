"""Starts and calls the built server, for the scripts beside this file."""
import datetime, http.client, json, os, subprocess, time

ROLES = ["manager", "planner", "trackside", "controller"]
slowest = {}


def call(role, method, path, body=None, expected=200):
    connection = http.client.HTTPConnection("127.0.0.1", int(os.environ["PORT"]), timeout=120)
    headers = {"authorization": f"Bearer token-of-the-{role}", "content-type": "application/json"}
    payload, began = body and json.dumps(body), time.monotonic()
    connection.request(method, path, payload, headers)
    reply = connection.getresponse()
    text = reply.read()
    connection.close()
    route = f"{method} {path.split('?')[0].split('/')[-1]}"
    slowest[route] = max(slowest.get(route, 0), time.monotonic() - began)
    assert reply.status == expected, (method, path, reply.status, text[:300])
    return text and json.loads(text)


def start():
    tokens = {f"{role.upper()}_TOKENS": f"{role}:token-of-the-{role}" for role in ROLES}
    server = subprocess.Popen(
        [os.environ["PROGRAM"]], env={**os.environ, **tokens}, stderr=open("server.log", "a"))
    for _ in range(600):
        try:
            call("manager", "GET", "/places?from=2000-01-01")
            return server
        except ConnectionError:
            time.sleep(0.1)
    server.kill()
    raise SystemExit("the server didn't start")


def name(kind, number):
    return f"{kind} {number:04} ".ljust(64, "-")


def clock(day, second):
    return (datetime.datetime.fromisoformat(day) + datetime.timedelta(seconds=second)).isoformat() + "Z"


def post_reports(day, reports):
    for first in range(0, len(reports), 1000):
        call("trackside", "POST", f"/days/{day}/reports", {"reports": reports[first:first + 1000]})
