#!/usr/bin/env python3
"""Resizes 500 sessions of a few minutes, with 1,000 workers under a limit on hours.

That's the most work that a change can be, since each worker then has hundreds of shifts in a day.
"""
import json
import os
import resource
import shutil
import subprocess
import time
import urllib.error
import urllib.request
from concurrent.futures import ThreadPoolExecutor
from contextlib import contextmanager
from datetime import datetime, timedelta, timezone

WORKERS, SLOTS, ENVELOPES = 1000, 500, 5_000_000
PASSWORD = "meg password"
FIRST_SLOT = datetime.now(timezone.utc).replace(microsecond=0) + timedelta(days=2)

slowest = {}


def call(token, method, route, body=None, id=""):
    headers = {"content-type": "application/json"}
    if token:
        headers["authorization"] = f"Bearer {token}"
    data = None if body is None else json.dumps(body).encode()
    url = os.environ["URL"].rstrip("/") + route.replace(":id", id)
    began = time.monotonic()
    try:
        with urllib.request.urlopen(urllib.request.Request(url, data, headers, method=method)) as reply:
            text = reply.read()
    except urllib.error.HTTPError as refusal:
        raise AssertionError(f"{method} {route}: {refusal.code} {refusal.read()}") from None
    slowest[method, route] = max(slowest.get((method, route), 0), time.monotonic() - began)
    return json.loads(text) if text else None


@contextmanager
def server():
    settings = {**os.environ, "MANAGER_NAME": "meg", "MANAGER_PASSWORD": PASSWORD}
    process = subprocess.Popen([os.environ["PROGRAM"]], env=settings, stdout=subprocess.PIPE)
    try:
        assert process.stdout.readline(), "the server didn't start"
        yield
    finally:
        process.kill()
        process.wait()


def minute(n):
    return (FIRST_SLOT + timedelta(minutes=n)).isoformat()


def span(first, last):
    return {"starts_at": minute(first), "ends_at": minute(last)}


def set_room(tables, max_hours):
    speed = {"per_table_hour": 120}
    election = {
        "counting_starts_at": minute(60 * SLOTS),
        "notice_hours": 24,
        "tables": tables,
        "observer_places": 200,
        "affiliations": ["Red", "Blue"],
        "speeds": {"checking": speed, "opening": speed, "flattening": speed},
        "max_hours": max_hours,
    }
    call(manager, "PUT", "/election", election)


def hire(number):
    login = {"name": f"worker-{number}", "password": PASSWORD}
    affiliation = ["Red", "Blue"][number % 2]
    worker = call(None, "POST", "/join", {**login, "role": "worker", "affiliation": affiliation})
    call(manager, "POST", "/people/:id/approve", id=worker["id"])
    call(worker["token"], "PUT", "/me/hours", {"hours": [span(0, 60 * SLOTS)]})
    return worker


def most_tables():
    return max(session["tables"] for session in call(None, "GET", "/sessions")["sessions"])


def count(received):
    call(manager, "PUT", "/deliveries/:id/count", {"received": received}, id=delivery)


def resize(minutes, max_hours):
    """Plans sessions of that length and changes them all. Returns the server's CPU time."""
    shutil.rmtree("data")
    shutil.copytree("hired", "data")
    before = resource.getrusage(resource.RUSAGE_CHILDREN).ru_utime
    with server():
        set_room(100, max_hours)
        slots = [span(n * minutes, (n + 1) * minutes) for n in range(SLOTS)]
        call(manager, "PUT", "/slots", {"slots": slots})
        assert len(call(manager, "POST", "/plan")["sessions"]) == SLOTS

        # Seats are hardest to give when most of the workers already have many later shifts.
        for tables in (90, 100):
            set_room(tables, max_hours)
            assert most_tables() == tables
        call(workers[0]["token"], "PUT", "/me/limit", {"max_hours": 1})
        count(0)
        count(ENVELOPES)
        assert most_tables() == 100
    seconds = resource.getrusage(resource.RUSAGE_CHILDREN).ru_utime - before
    print(f"{seconds:6.2f} s  of CPU for sessions of {minutes} minutes, with a limit of {max_hours} hours")
    return seconds


os.umask(0o077)
with server():
    manager = call(None, "POST", "/login", {"name": "meg", "password": PASSWORD})["token"]
    set_room(100, None)
    delivery = call(manager, "POST", "/deliveries", {"due_at": minute(0), "expected": ENVELOPES})["id"]
    count(ENVELOPES)

# One address may sign up 600 people at once, and a restart resets that.
workers = []
for numbers in (range(WORKERS // 2), range(WORKERS // 2, WORKERS)):
    with server(), ThreadPoolExecutor(4) as pool:
        workers += pool.map(hire, numbers)
shutil.copytree("data", "hired")

# No change is refused. A faster machine could hide one that would be, so they also have to cost
# about what they do with long sessions. The limit of 5 hours is only just enough for the work.
usual = resize(minutes=60, max_hours=8)
for minutes, max_hours in ((4, 8), (5, 5), (1, 24)):
    assert resize(minutes, max_hours) < 2.5 * usual

for (method, route), seconds in slowest.items():
    print(f"{seconds:6.2f} s  {method} {route}")
