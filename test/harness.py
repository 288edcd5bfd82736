"""What the scripts here share: starting the built server, calling it, and giving it data.

This has no #! line, so `stet test --scripts` doesn't run it. Each password is "NAME password".
"""
import json
import os
import subprocess
import time
import urllib.error
import urllib.request
import zipfile
from concurrent.futures import ThreadPoolExecutor
from contextlib import contextmanager
from pathlib import Path

slowest = {}


def call(token, method, route, body=None, status=200, id=""):
    """Returns the reply's JSON, if it has that status. `id` takes the place of :id in the route."""
    headers = {"content-type": "application/json"}
    if token:
        headers["authorization"] = f"Bearer {token}"
    data = None if body is None else json.dumps(body).encode()
    url = os.environ["URL"].rstrip("/") + route.replace(":id", id)
    began = time.monotonic()
    try:
        reply = urllib.request.urlopen(urllib.request.Request(url, data, headers, method=method))
    except urllib.error.HTTPError as refusal:
        reply = refusal
    with reply:
        text = reply.read()
    slowest[method, route] = max(slowest.get((method, route), 0), time.monotonic() - began)
    assert reply.status == status, f"{method} {route}: {reply.status} {text}"
    return json.loads(text) if text else None


def print_slowest():
    for (method, route), seconds in slowest.items():
        print(f"{seconds:6.2f} s  {method} {route}")


def credentials(name):
    return {"name": name, "password": f"{name} password"}


def log_in(name, status=200):
    return call(None, "POST", "/login", credentials(name), status).get("token")


@contextmanager
def server(manager=None):
    """Runs the server on the folder data/, and kills it at the end of the block."""
    settings = dict(os.environ)
    if manager:
        settings.update(MANAGER_NAME=manager, MANAGER_PASSWORD=credentials(manager)["password"])
    process = subprocess.Popen([os.environ["PROGRAM"]], env=settings, stdout=subprocess.PIPE)
    try:
        assert process.stdout.readline(), "the server didn't start"
        yield process
    finally:
        process.kill()
        process.wait()


def restore(name):
    """Puts the data that an earlier build wrote in data/. It's one of the files in test/saved/."""
    with zipfile.ZipFile(Path(__file__).with_name("saved") / name) as saved:
        saved.extractall()


def hire_all(manager, applicants, hours):
    """Hires each (name, affiliation) with those hours, and returns what joining gave each of them.

    It runs the server itself, since one address may sign up only 600 people until a restart.
    """

    def hire(applicant):
        name, affiliation = applicant
        application = {**credentials(name), "role": "worker", "affiliation": affiliation}
        worker = call(None, "POST", "/join", application, 201)
        call(manager, "POST", "/people/:id/approve", id=worker["id"])
        call(worker["token"], "PUT", "/me/hours", {"hours": hours})
        return worker

    workers = []
    for first in range(0, len(applicants), 500):
        with server("meg"), ThreadPoolExecutor(4) as pool:
            workers += pool.map(hire, applicants[first : first + 500])
    return workers


os.umask(0o077)  # The data that a script unpacks or copies has to be as private as the server's own.
