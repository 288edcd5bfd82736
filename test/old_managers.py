#!/usr/bin/env python3
"""Opens data that was saved with two managers, who both stay until a start adds another.

The build of commit 15536d3 wrote it. The managers are meg and mia, and rita is a worker.
"""
from harness import call, log_in, restore, server

restore("look_alikes_and_two_managers.zip")
with server("mia"):
    meg = log_in("meg")

with server():
    mia = log_in("mia")
    for token in (meg, mia):
        call(token, "GET", "/trays")

with server("max"):
    call(log_in("max"), "GET", "/trays")
    call(log_in("rita"), "GET", "/me/hours")
    for name, token in (("meg", meg), ("mia", mia)):
        call(token, "GET", "/trays", status=401)
        log_in(name, 401)
