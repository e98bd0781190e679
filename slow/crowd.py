#!/usr/bin/env python3
"""A whole bank goes at once, as when its proxy restarts, and then when the relay is stopped."""
import os
import resource
import signal
import sys
import time

sys.path.insert(0, os.path.join(os.path.dirname(__file__), "..", "test"))
from harness import Client, enter, list_people, start, timed

STAFF = [f"p{i}" for i in range(9_000)]
REVIEWERS = [f"r{i}" for i in range(30)]


def fill_the_books():
    """Of each three people, one trades the parent of a company that another has a deal about."""
    reviewers = [Client(name) for name in REVIEWERS]
    enter(reviewers[:1], ["COMPANY acme", "COMPANY labs", "OWNS acme labs", "DEAL falcon labs"])
    enter(reviewers, [f"COVERS {name} acme" for name in STAFF[0::3]])
    enter(reviewers, [f"ADVISES {name} falcon" for name in STAFF[1::3]])
    for reviewer in reviewers:
        reviewer.close()


def fill_the_rooms():
    clients = [Client(name) for name in STAFF]
    for i in range(0, len(STAFF), 3):
        clients[i].expect(f"CALL {STAFF[i + 1]} {STAFF[i + 2]}", "OK")
    return clients


def hang_up_together(server, clients):
    server.send_signal(signal.SIGSTOP)
    for client in clients:
        client.close()
    server.send_signal(signal.SIGCONT)


def wait_for_no_rooms(reviewer):
    while reviewer.listing("ROOMS"):
        time.sleep(0.05)


def stop(server):
    """The relay gives itself 4 seconds to shut down."""
    server.terminate()
    assert server.wait(4) == 0, "the relay didn't stop cleanly"


def main():
    _, most_files = resource.getrlimit(resource.RLIMIT_NOFILE)
    resource.setrlimit(resource.RLIMIT_NOFILE, (most_files, most_files))
    list_people(STAFF, REVIEWERS)
    server = start()
    try:
        fill_the_books()
        clients = fill_the_rooms()
        rita = Client(REVIEWERS[0])
        hang_up_together(server, clients)
        timed("signing everyone out", lambda: wait_for_no_rooms(rita))
        rita.close()

        clients = fill_the_rooms()
        timed("stopping", lambda: stop(server))
    finally:
        server.kill()


main()
