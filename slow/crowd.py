#!/usr/bin/env python3
"""A whole bank goes at once, as when its proxy restarts, and then when the relay is stopped."""
import os
import signal
import sys
import time

sys.path.insert(0, os.path.join(os.path.dirname(__file__), "..", "test"))
from harness import Client, Relay, load, timed

STAFF = [f"p{i}" for i in range(9_000)]


def load_conflicts():
    """Of each three people, one trades the parent of a company that another has a deal about."""
    load(
        ["COMPANY acme", "COMPANY labs"],
        ["OWNS acme labs", "DEAL falcon labs"],
        [f"COVERS {name} acme" for name in STAFF[0::3]],
        [f"ADVISES {name} falcon" for name in STAFF[1::3]],
    )


def fill_the_rooms():
    clients = [Client(name) for name in STAFF]
    for i in range(0, len(STAFF), 3):
        clients[i].expect(f"CALL {STAFF[i + 1]} {STAFF[i + 2]}", "OK")
    return clients


def hang_up_together(relay, clients):
    relay.process.send_signal(signal.SIGSTOP)
    for client in clients:
        client.close()
    relay.process.send_signal(signal.SIGCONT)


def wait_for_no_rooms(reviewer):
    while reviewer.listing("ROOMS"):
        time.sleep(0.05)


def main():
    with Relay(STAFF) as relay:
        load_conflicts()
        clients = fill_the_rooms()
        rita = Client("rita")
        hang_up_together(relay, clients)
        timed("signing everyone out", lambda: wait_for_no_rooms(rita))
        rita.close()

        clients = fill_the_rooms()
        timed("stopping", lambda: relay.stop(seconds=4))  # That's how long the relay gives itself.


main()
