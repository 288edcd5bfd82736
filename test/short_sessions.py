#!/usr/bin/env python3
"""Resizes 500 sessions of a few minutes, with 1,000 workers under a limit on hours.

That's the most work that a change can be, since each worker then has hundreds of shifts in a day.
"""
import resource
import shutil
from datetime import datetime, timedelta, timezone

from harness import call, hire_all, log_in, print_slowest, server

WORKERS, SLOTS, ENVELOPES = 1000, 500, 5_000_000
FIRST_SLOT = datetime.now(timezone.utc).replace(microsecond=0) + timedelta(days=2)


def minute(n):
    return (FIRST_SLOT + timedelta(minutes=n)).isoformat()


def span(first, last):
    return {"starts_at": minute(first), "ends_at": minute(last)}


def set_room(tables, max_hours):
    speed = {"per_table_hour": 120}
    election = {
        "counting_starts_at": minute(60 * SLOTS),
        "notice_hours": 24,
        "tables": tables,
        "observer_places": 200,
        "affiliations": ["Red", "Blue"],
        "speeds": {"checking": speed, "opening": speed, "flattening": speed},
        "max_hours": max_hours,
    }
    call(manager, "PUT", "/election", election)


def most_tables():
    return max(session["tables"] for session in call(None, "GET", "/sessions")["sessions"])


def count(received):
    call(manager, "PUT", "/deliveries/:id/count", {"received": received}, id=delivery)


def resize(minutes, max_hours):
    """Plans sessions of that length and changes them all. Returns the server's CPU time."""
    shutil.rmtree("data")
    shutil.copytree("hired", "data")
    before = resource.getrusage(resource.RUSAGE_CHILDREN).ru_utime
    with server("meg"):
        set_room(100, max_hours)
        slots = [span(n * minutes, (n + 1) * minutes) for n in range(SLOTS)]
        call(manager, "PUT", "/slots", {"slots": slots})
        assert len(call(manager, "POST", "/plan")["sessions"]) == SLOTS

        # Seats are hardest to give when most of the workers already have many later shifts.
        for tables in (90, 100):
            set_room(tables, max_hours)
            assert most_tables() == tables
        call(workers[0]["token"], "PUT", "/me/limit", {"max_hours": 1})
        count(0)
        count(ENVELOPES)
        assert most_tables() == 100
    seconds = resource.getrusage(resource.RUSAGE_CHILDREN).ru_utime - before
    print(f"{seconds:6.2f} s  of CPU for sessions of {minutes} minutes, with a limit of {max_hours} hours")
    return seconds


with server("meg"):
    manager = log_in("meg")
    set_room(100, None)
    expected = {"due_at": minute(0), "expected": ENVELOPES}
    delivery = call(manager, "POST", "/deliveries", expected, 201)["id"]
    count(ENVELOPES)

applicants = [(f"worker-{n}", ["Red", "Blue"][n % 2]) for n in range(WORKERS)]
workers = hire_all(manager, applicants, [span(0, 60 * SLOTS)])
shutil.copytree("data", "hired")

# No change is refused. A faster machine could hide one that would be, so they also have to cost
# about what they do with long sessions. The limit of 5 hours is only just enough for the work.
usual = resize(minutes=60, max_hours=8)
for minutes, max_hours in ((4, 8), (5, 5), (1, 24)):
    assert resize(minutes, max_hours) < 2.5 * usual

print_slowest()
