#!/usr/bin/env python3
"""A crossing has to take effect, however much its rooms' decisions add up to. Here it's 100 MB."""
import itertools
import os
import sys

sys.path.insert(0, os.path.join(os.path.dirname(__file__), "..", "test"))
from harness import Client, Relay, load, timed

TRADERS = [f"t{i}" for i in range(14)]
CALLERS = [f"c{i}" for i in range(40)]


def load_traded_subsidiaries():
    """Each trader covers 2,000 subsidiaries of the deal's company."""
    load(
        ["COMPANY acme"] + [f"COMPANY traded{i}" for i in range(2_000)],
        ["DEAL falcon acme"] + [f"OWNS acme traded{i}" for i in range(2_000)],
        [f"COVERS {name} traded{i}" for name in TRADERS for i in range(2_000)],
    )


def main():
    with Relay(["ann"] + TRADERS + CALLERS) as relay:
        load_traded_subsidiaries()
        clients = {name: Client(name) for name in ["ann"] + TRADERS + CALLERS}
        groups = itertools.combinations(TRADERS, 8)  # so that no two rooms can share their grounds
        for name in CALLERS:
            for _ in range(50):
                clients[name].expect(f"CALL ann {' '.join(next(groups))}", "OK")

        rita = Client("rita")
        rita.socket.settimeout(300)
        timed("the crossing", lambda: rita.expect("CROSS ann falcon", "OK"))
        clients["ann"].expect("SAY 1 psst", "ERR missing")
        grounds = rita.listing("WHY 2000")
        assert len(grounds) == 1 + 2 + 2_000 + 16_000

        relay.kill()
        timed("restarting", relay.start)
        assert Client("rita").listing("WHY 2000") == grounds


main()
