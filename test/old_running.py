#!/usr/bin/env python3
"""Puts a stand-in in a session that was started before there were replacements.

The build of commit 5a32a2e wrote it. The session of 2027-01-09 is still running, with ann and bob,
and cat and dan. eve and fay are free for it.
"""
from harness import call, log_in, restore, server


def names(session):
    return [[worker["name"] for worker in pair] for pair in session["pairs"]]


restore("running_before_stand_ins.zip")
with server():
    meg = log_in("meg")
    ids = {person["name"]: person["id"] for person in call(meg, "GET", "/people")["people"]}
    running = call(None, "GET", "/sessions")["sessions"][0]["id"]

    opened = call(meg, "GET", "/sessions/:id", id=running)
    assert opened["status"] == "running" and opened["replacements"] == []
    assert names(opened) == [["ann", "bob"], ["cat", "dan"]]

    handover = {"worker": ids["ann"], "stand_in": ids["eve"]}
    replaced = call(meg, "POST", "/sessions/:id/replace", handover, id=running)
    assert names(replaced) == [["eve", "bob"], ["cat", "dan"]]
    assert [entry["worker"] for entry in replaced["replacements"]] == [opened["pairs"][0][0]]

with server():
    assert call(meg, "GET", "/sessions/:id", id=running) == replaced
