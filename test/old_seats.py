#!/usr/bin/env python3
"""Opens seats that were saved before there were limits or answers.

The build of commit 06245ec wrote them. It gave ann and bob three sessions of three hours on
2099-03-03, and gave cat and dan none.
"""
from harness import call, log_in, restore, server


def rota(field):
    return [worker[field] for worker in call(meg, "GET", "/rota")["workers"]]


restore("seats_before_limits.zip")
with server():
    meg, ann = log_in("meg"), log_in("ann")
    ids = [session["id"] for session in call(None, "GET", "/sessions")["sessions"]]

    # Any write revises the schedule, which has to move nobody.
    call(ann, "PUT", "/me/limit", {})
    assert rota("unconfirmed") == [ids, ids, [], []]
    assert rota("minutes_booked") == [540, 540, 0, 0]
    assert rota("max_hours") == [None] * 4
    assert "max_hours" not in call(None, "GET", "/election")

    call(ann, "PUT", "/me/limit", {"max_hours": 6})
    assert rota("unconfirmed") == [ids[:2], ids, ids[2:], []]
