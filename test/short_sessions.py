#!/usr/bin/env python3
"""Resizes 500 sessions of a few minutes, with 1,000 workers under a limit on hours.

That's the most work that a change can be, since each worker then has hundreds of shifts in a day.
"""
import json
import os
import subprocess
import time
import urllib.error
import urllib.request
from concurrent.futures import ThreadPoolExecutor
from datetime import datetime, timedelta, timezone

WORKERS, SLOTS = 1000, 500
PASSWORD = "meg password"
FIRST_SLOT = datetime.now(timezone.utc).replace(microsecond=0) + timedelta(days=2)

slowest = {}


def call(token, method, route, body=None, id=""):
    headers = {"content-type": "application/json"}
    if token:
        headers["authorization"] = f"Bearer {token}"
    data = None if body is None else json.dumps(body).encode()
    url = os.environ["URL"].rstrip("/") + route.replace(":id", id)
    began = time.monotonic()
    try:
        with urllib.request.urlopen(urllib.request.Request(url, data, headers, method=method)) as reply:
            text = reply.read()
    except urllib.error.HTTPError as refusal:
        raise AssertionError(f"{method} {route}: {refusal.code} {refusal.read()}") from None
    slowest[method, route] = max(slowest.get((method, route), 0), time.monotonic() - began)
    return json.loads(text) if text else None


def start():
    settings = {**os.environ, "MANAGER_NAME": "meg", "MANAGER_PASSWORD": PASSWORD}
    server = subprocess.Popen([os.environ["PROGRAM"]], env=settings, stdout=subprocess.PIPE)
    assert server.stdout.readline(), "the server didn't start"
    return server


def restart(server):
    server.kill()
    server.wait()
    return start()


def minute(n):
    return (FIRST_SLOT + timedelta(minutes=n)).isoformat()


def span(first, last):
    return {"starts_at": minute(first), "ends_at": minute(last)}


def set_room(tables, max_hours):
    speed = {"per_table_hour": 120}
    election = {
        "counting_starts_at": minute(60 * SLOTS),
        "notice_hours": 24,
        "tables": tables,
        "observer_places": 200,
        "affiliations": ["Red", "Blue"],
        "speeds": {"checking": speed, "opening": speed, "flattening": speed},
        "max_hours": max_hours,
    }
    call(manager, "PUT", "/election", election)


def hire(number):
    login = {"name": f"worker-{number}", "password": PASSWORD}
    affiliation = ["Red", "Blue"][number % 2]
    worker = call(None, "POST", "/join", {**login, "role": "worker", "affiliation": affiliation})
    call(manager, "POST", "/people/:id/approve", id=worker["id"])
    call(worker["token"], "PUT", "/me/hours", {"hours": [span(0, 60 * SLOTS)]})
    return worker


def plan(minutes, max_hours):
    set_room(100, max_hours)
    call(manager, "PUT", "/slots", {"slots": [span(n * minutes, (n + 1) * minutes) for n in range(SLOTS)]})
    assert len(call(manager, "POST", "/plan")["sessions"]) == SLOTS


def most_tables():
    return max(session["tables"] for session in call(None, "GET", "/sessions")["sessions"])


os.umask(0o077)
server = start()
try:
    manager = call(None, "POST", "/login", {"name": "meg", "password": PASSWORD})["token"]
    set_room(100, 8)

    # One address may sign up 600 people at once, and a restart resets that.
    workers = []
    for numbers in (range(WORKERS // 2), range(WORKERS // 2, WORKERS)):
        with ThreadPoolExecutor(4) as pool:
            workers += pool.map(hire, numbers)
        server = restart(server)

    delivery = call(manager, "POST", "/deliveries", {"due_at": minute(0), "expected": 5_000_000})["id"]
    call(manager, "PUT", "/deliveries/:id/count", {"received": 5_000_000}, id=delivery)

    plan(minutes=4, max_hours=8)
    for tables in (90, 100):
        set_room(tables, 8)
        assert most_tables() == tables
finally:
    server.kill()
    for (method, route), seconds in slowest.items():
        print(f"{seconds:6.2f} s  {method} {route}")
