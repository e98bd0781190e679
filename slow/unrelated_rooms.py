#!/usr/bin/env python3
"""With little memory, a record is entered however many rooms with traders of their own are open."""
import os
import sys

sys.path.insert(0, os.path.join(os.path.dirname(__file__), "..", "test"))
from harness import Client, Relay, load, timed


def load_unrelated_pairs(pairs, coverage):
    load(
        ["COMPANY acme", "COMPANY other"] + [f"COMPANY c{i}" for i in range(2_000)],
        ["DEAL falcon acme", "DEAL kite other", "COVERS cat acme"],
        [f"ADVISES {banker} kite" for banker, _ in pairs],
        [f"COVERS {trader} c{i}" for _, trader in pairs for i in range(coverage)],
    )


def cross(rooms, coverage):
    pairs = [(f"b{i}", f"t{i}") for i in range(rooms)]
    staff = ["ann", "cat"] + [name for pair in pairs for name in pair]
    with Relay(staff, memory="128M"):
        timed("entering the records", lambda: load_unrelated_pairs(pairs, coverage))
        clients = {name: Client(name) for name in staff}
        ann, cat, rita = clients["ann"], clients["cat"], Client("rita")
        for at, (banker, trader) in enumerate(pairs):
            clients[banker].expect(f"CALL {trader}", f"OK {at + 1} open")

        call = rooms + 1
        ann.expect("CALL cat", f"OK {call} open")
        number = 2_006 + rooms + rooms * coverage
        timed("the crossing", lambda: rita.expect("CROSS ann falcon", f"OK {number}"))
        ann.expect(f"SAY {call} psst", "ERR missing")
        cat.expect("PING", "OK")
        assert ann.notices[-1] == cat.notices[-1] == f"* CLOSED {call} refused"
        clients["b0"].expect("SAY 1 hi", "OK")


cross(300, 2_000)
cross(1_500, 200)
