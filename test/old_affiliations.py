#!/usr/bin/env python3
"""Opens an election that was saved with look-alike affiliations, and mends it as README.md says.

The build of commit 15536d3 wrote it. It lists "Red Party", "Red  Party" and "Blue", and counting
starts on 2099-03-10. The workers rita and rob are approved under the first two, and are free from
March 1.
"""
from harness import call, log_in, restore, server

restore("look_alikes_and_two_managers.zip")
with server("mia"):
    meg = log_in("meg")
    election = call(None, "GET", "/election")
    assert election["affiliations"] == ["Red Party", "Red  Party", "Blue"]
    call(meg, "PUT", "/election", election, 400)

    # It works as before, which means that rita and rob still make a pair.
    call(meg, "POST", "/deliveries", {"due_at": "2099-03-01T08:00:00Z", "expected": 300}, 201)
    morning = {"starts_at": "2099-03-03T09:00:00Z", "ends_at": "2099-03-03T12:00:00Z"}
    assert call(meg, "POST", "/sessions", {"step": "checking", **morning}, 201)["tables"] == 1

    mended = {**election, "affiliations": ["Red Party", "Blue"]}
    assert call(meg, "PUT", "/election", mended, 409)["error"] == "affiliation_in_use"
    rob = call(log_in("rob"), "GET", "/me")
    call(meg, "DELETE", "/people/:id", status=204, id=rob["id"])
    call(meg, "PUT", "/election", mended)
    assert call(None, "GET", "/sessions")["sessions"][0]["tables"] == 0

with server():
    assert call(None, "GET", "/election") == mended
