#!/usr/bin/env python3
"""Starts the built server on data that was saved under looser rules.

The build of commit 15536d3 wrote old_data.zip. Its election lists "Red Party", "Red  Party" and
"Blue", and counting starts on 2099-03-10. The workers rita and rob are approved under the first two,
and are free from March 1. Both meg and mia are managers. Each password is "NAME password".

The build of commit 06245ec wrote old_seats.zip, before there were limits or answers. It gave ann and
bob three sessions of three hours on 2099-03-03, and gave cat and dan none.

The build of commit 5a32a2e wrote old_running.zip, before there were replacements. Its session of
2027-01-09 is still running, with ann and bob, and cat and dan. eve and fay are free for it.

The build of commit a37bb76 wrote old_observers.zip, when a removed observer's name wasn't kept. That
same session has finished, with the observers olga and omar, and omar has since been removed.
"""
import json
import os
import shutil
import subprocess
import urllib.error
import urllib.request
import zipfile
from contextlib import contextmanager
from pathlib import Path


def call(token, method, route, body=None, status=200):
    headers = {"content-type": "application/json"}
    if token:
        headers["authorization"] = f"Bearer {token}"
    data = None if body is None else json.dumps(body).encode()
    url = os.environ["URL"].rstrip("/") + route
    try:
        reply = urllib.request.urlopen(urllib.request.Request(url, data, headers, method=method))
    except urllib.error.HTTPError as refusal:
        reply = refusal
    with reply:
        text = reply.read()
    assert reply.status == status, f"{method} {route}: {reply.status} {text}"
    return json.loads(text) if text else None


def log_in(name, status=200):
    login = {"name": name, "password": f"{name} password"}
    return call(None, "POST", "/login", login, status).get("token")


@contextmanager
def server(manager=None):
    settings = dict(os.environ)
    if manager:
        settings.update(MANAGER_NAME=manager, MANAGER_PASSWORD=f"{manager} password")
    process = subprocess.Popen([os.environ["PROGRAM"]], env=settings, stdout=subprocess.PIPE)
    try:
        assert process.stdout.readline(), "the server didn't start"
        yield
    finally:
        process.kill()
        process.wait()


def restore(name):
    shutil.rmtree("data", ignore_errors=True)
    with zipfile.ZipFile(Path(__file__).with_name(name)) as saved:
        saved.extractall()


os.umask(0o077)
restore("old_data.zip")
with server("mia"):
    meg = log_in("meg")
    election = call(None, "GET", "/election")
    assert election["affiliations"] == ["Red Party", "Red  Party", "Blue"]
    call(meg, "PUT", "/election", election, 400)

    # It works as before, which means that rita and rob still make a pair.
    call(meg, "POST", "/deliveries", {"due_at": "2099-03-01T08:00:00Z", "expected": 300}, 201)
    morning = {"starts_at": "2099-03-03T09:00:00Z", "ends_at": "2099-03-03T12:00:00Z"}
    assert call(meg, "POST", "/sessions", {"step": "checking", **morning}, 201)["tables"] == 1

    # README.md's way to mend the list.
    mended = {**election, "affiliations": ["Red Party", "Blue"]}
    assert call(meg, "PUT", "/election", mended, 409)["error"] == "affiliation_in_use"
    rob = call(log_in("rob"), "GET", "/me")
    call(meg, "DELETE", f"/people/{rob['id']}", status=204)
    call(meg, "PUT", "/election", mended)
    assert call(None, "GET", "/sessions")["sessions"][0]["tables"] == 0

# Both managers stay until a start adds another.
with server():
    mia = log_in("mia")
    for token in (meg, mia):
        call(token, "GET", "/trays")

with server("max"):
    call(log_in("max"), "GET", "/trays")
    call(log_in("rita"), "GET", "/me/hours")
    for name, token in (("meg", meg), ("mia", mia)):
        call(token, "GET", "/trays", status=401)
        log_in(name, 401)

restore("old_seats.zip")
with server():
    meg, ann = log_in("meg"), log_in("ann")
    ids = [session["id"] for session in call(None, "GET", "/sessions")["sessions"]]

    def rota(field):
        return [worker[field] for worker in call(meg, "GET", "/rota")["workers"]]

    # Any write revises the schedule, which has to move nobody.
    call(ann, "PUT", "/me/limit", {})
    assert rota("unconfirmed") == [ids, ids, [], []]
    assert rota("minutes_booked") == [540, 540, 0, 0]
    assert rota("max_hours") == [None] * 4
    assert "max_hours" not in call(None, "GET", "/election")

    call(ann, "PUT", "/me/limit", {"max_hours": 6})
    assert rota("unconfirmed") == [ids[:2], ids, ids[2:], []]

restore("old_running.zip")
with server():
    meg = log_in("meg")
    ids = {person["name"]: person["id"] for person in call(meg, "GET", "/people")["people"]}
    path = "/sessions/" + call(None, "GET", "/sessions")["sessions"][0]["id"]

    def names(session):
        return [[worker["name"] for worker in pair] for pair in session["pairs"]]

    opened = call(meg, "GET", path)
    assert opened["status"] == "running" and opened["replacements"] == []
    assert names(opened) == [["ann", "bob"], ["cat", "dan"]]

    replaced = call(meg, "POST", f"{path}/replace", {"worker": ids["ann"], "stand_in": ids["eve"]})
    assert names(replaced) == [["eve", "bob"], ["cat", "dan"]]
    assert [entry["worker"] for entry in replaced["replacements"]] == [opened["pairs"][0][0]]

with server():
    assert call(meg, "GET", path) == replaced

restore("old_observers.zip")
with server():
    meg = log_in("meg")
    finished = call(meg, "GET", path)
    olga, omar = finished["observers"]
    assert olga["name"] == "olga" and list(omar) == ["id"]
    call(meg, "DELETE", f"/people/{olga['id']}", status=204)
    assert call(meg, "GET", path) == finished

with server():
    assert call(meg, "GET", path) == finished
