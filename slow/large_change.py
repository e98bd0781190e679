#!/usr/bin/env python3
"""A crossing has to take effect, however much its rooms' decisions add up to. Here it's 100 MB."""
import itertools
import os
import sys

sys.path.insert(0, os.path.join(os.path.dirname(__file__), "..", "test"))
from harness import Client, enter, list_people, start, timed

TRADERS = [f"t{i}" for i in range(14)]
CALLERS = [f"c{i}" for i in range(40)]
REVIEWERS = [f"r{i}" for i in range(50)]


def fill_the_books():
    """Each trader covers 2,000 subsidiaries of the deal's company."""
    reviewers = [Client(name) for name in REVIEWERS]
    enter(reviewers, ["COMPANY acme"] + [f"COMPANY traded{i}" for i in range(2_000)])
    enter(reviewers, ["DEAL falcon acme"] + [f"OWNS acme traded{i}" for i in range(2_000)])
    enter(reviewers, [f"COVERS {name} traded{i}" for name in TRADERS for i in range(2_000)])
    for reviewer in reviewers:
        reviewer.close()


def main():
    list_people(["ann"] + TRADERS + CALLERS, REVIEWERS)
    server = start()
    try:
        fill_the_books()
        clients = {name: Client(name) for name in ["ann"] + TRADERS + CALLERS}
        groups = itertools.combinations(TRADERS, 8)  # so that no two rooms can share their grounds
        for name in CALLERS:
            for _ in range(50):
                clients[name].expect(f"CALL ann {' '.join(next(groups))}", "OK")

        rita = Client(REVIEWERS[0])
        rita.socket.settimeout(300)
        timed("the crossing", lambda: rita.expect("CROSS ann falcon", "OK"))
        clients["ann"].expect("SAY 1 psst", "ERR missing")
        grounds = rita.listing("WHY 2000")
        assert len(grounds) == 1 + 2 + 2_000 + 16_000

        server.kill()
        server.wait()
        server = timed("restarting", start)
        assert Client(REVIEWERS[0]).listing("WHY 2000") == grounds
    finally:
        server.kill()


main()
