#!/usr/bin/env python3
"""Opens a finished session that was saved when a removed observer's name wasn't kept.

The build of commit a37bb76 wrote it. The observers were olga and omar, who has since been removed.
"""
from harness import call, log_in, restore, server

restore("observers_before_kept_names.zip")
with server():
    meg = log_in("meg")
    session = call(None, "GET", "/sessions")["sessions"][0]["id"]
    finished = call(meg, "GET", "/sessions/:id", id=session)
    olga, omar = finished["observers"]
    assert olga["name"] == "olga" and list(omar) == ["id"]
    call(meg, "DELETE", "/people/:id", status=204, id=olga["id"])
    assert call(meg, "GET", "/sessions/:id", id=session) == finished

with server():
    assert call(meg, "GET", "/sessions/:id", id=session) == finished
