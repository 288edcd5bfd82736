#!/usr/bin/env python3
"""Fills the built server to its limits, plans an election, and checks that it survives a kill.

A session needs an hour's notice, so this begins with one that's running: see old_running.py. That
session and its delivery of 5,000 envelopes each take one place in their quotas.
"""
import atexit
from datetime import datetime, timedelta, timezone

from harness import call, credentials, hire_all, log_in, print_slowest, restore, server

WORKERS, OFFERS, TABLES, SLOTS, DELIVERIES = 1000, 200, 100, 500, 1000
PLANNED = SLOTS - 1
AFFILIATIONS = [name.rjust(100, "x") for name in ("Red", "Blue")]
FIRST_SLOT = datetime.now(timezone.utc).replace(microsecond=0) + timedelta(days=2)
RUNNING_DAY = {"starts_at": "2027-01-09T00:00:00Z", "ends_at": "2027-01-10T00:00:00Z"}


def hour(n):
    return (FIRST_SLOT + timedelta(hours=n)).isoformat()


def span(first, last):
    return {"starts_at": hour(first), "ends_at": hour(last)}


def election(per_table_hour, max_hours=None):
    speed = {"per_table_hour": per_table_hour, "set_aside_per_thousand": 7}
    return {
        "counting_starts_at": hour(PLANNED),
        "notice_hours": 24,
        "tables": TABLES,
        "observer_places": 200,
        "affiliations": AFFILIATIONS,
        "speeds": {"checking": speed, "opening": speed, "flattening": speed},
        "max_hours": max_hours,
    }


atexit.register(print_slowest)
restore("running_before_stand_ins.zip")
with server("meg"):
    manager = log_in("meg")
    running = call(None, "GET", "/sessions")["sessions"][0]["id"]
    for person in call(manager, "GET", "/people")["people"]:
        call(manager, "DELETE", "/people/:id", status=204, id=person["id"])
    call(manager, "PUT", "/election", election(100))

# The second affiliation comes last, so pairing has to read the whole list.
applicants = [(str(n).rjust(64, "w"), AFFILIATIONS[n >= WORKERS - TABLES]) for n in range(WORKERS)]
hours = [span(-2 * n, 1 - 2 * n) for n in range(2, OFFERS)] + [span(0, SLOTS), RUNNING_DAY]
workers = hire_all(manager, applicants, hours)

with server("meg"):
    for n in range(1, DELIVERIES):
        delivery = call(manager, "POST", "/deliveries", {"due_at": hour(n // 3), "expected": 5000}, 201)
    call(manager, "PUT", "/slots", {"slots": [span(n, n + 1) for n in range(SLOTS)]})

    # Under this limit, the second affiliation can staff only 20 slots a day.
    call(manager, "PUT", "/election", election(100, max_hours=20))
    assert SLOTS // 2 < len(call(manager, "GET", "/plan")["sessions"]) < PLANNED
    call(manager, "PUT", "/election", election(100, max_hours=24))
    assert len(call(manager, "GET", "/plan")["sessions"]) == PLANNED
    assert len(call(manager, "POST", "/plan")["sessions"]) == PLANNED

    # Every seat changes hands, from a removed worker to one who has hundreds of planned shifts.
    seated = sum(call(manager, "GET", "/sessions/:id", id=running)["pairs"], [])
    for absent, stand_in in zip(seated, [workers[n] for n in (0, -1, 1, -2)]):
        handover = {"worker": absent["id"], "stand_in": stand_in["id"]}
        replaced = call(manager, "POST", "/sessions/:id/replace", handover, id=running)
    assert [entry["worker"] for entry in replaced["replacements"]] == seated
    call(manager, "POST", "/sessions/:id/finish", {"passed": 0, "set_aside": 0}, id=running)

    # The first of these changes no session, and the others change most or all of them.
    call(manager, "PUT", "/deliveries/:id/count", {"received": 4000}, id=delivery["id"])
    call(manager, "PUT", "/election", election(90, max_hours=3))
    call(manager, "PUT", "/election", election(90))
    waiting = {"checking": 0, "opening": 5 * 10**8, "flattening": 5 * 10**8}
    recount = {"received": 10**9 - 5000, "trays": {"waiting": waiting, "set_aside": 0, "finished": 0}}
    call(manager, "PUT", "/deliveries/:id/count", recount, id=delivery["id"])
    call(manager, "DELETE", "/people/:id", status=204, id=workers[0]["id"])
    call(None, "POST", "/join", {**credentials("olga"), "role": "observer"}, 201)
    assert call(workers[1]["token"], "GET", "/me/shifts")["shifts"]
    assert call(None, "GET", "/sessions")["sessions"][1]["tables"] == TABLES
    assert len(call(manager, "GET", "/deliveries")["deliveries"]) == DELIVERIES

    worker = workers[-1]["token"]
    first, second = (shift["session"]["id"] for shift in call(worker, "GET", "/me/shifts")["shifts"][:2])
    call(worker, "PUT", "/me/shifts/:id", {"answer": "confirmed"}, id=second)
    call(manager, "PUT", "/election", election(90, max_hours=24))
    call(worker, "PUT", "/me/limit", {"max_hours": 1})
    assert call(worker, "GET", "/me/shifts")["stood_down"] == [second]
    assert call(worker, "PUT", "/me/shifts/:id", {"answer": "declined"}, id=first)["stood_down"] == []

    rota = call(manager, "GET", "/rota")
    assert len(rota["workers"]) == WORKERS - 1
    projection = call(manager, "GET", "/projection")

with server("meg") as process:
    assert call(manager, "GET", "/rota") == rota
    assert call(manager, "GET", "/projection") == projection
    process.terminate()
    assert process.wait(30) == 0
