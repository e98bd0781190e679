#!/usr/bin/env python3
"""Every kind of record is entered with little memory, and what can't fit is turned away cleanly."""
import itertools

from harness import Client, Relay, load, timed


def every_kind_of_record():
    """Each of 300 rooms has a trader of its own, whose 60 companies each have 30 owners above."""
    pairs = [(f"b{i}", f"t{i}") for i in range(300)]
    staff = ["ann", "cat"] + [name for pair in pairs for name in pair]
    with Relay(staff, memory="64M"):
        load(
            [f"COMPANY c{i}-{depth}" for i in range(60) for depth in range(31)],
            [f"OWNS c{i}-{depth + 1} c{i}-{depth}" for i in range(60) for depth in range(30)],
            [f"COVERS {trader} c{i}-0" for _, trader in pairs for i in range(60)],
            ["COMPANY acme", "COMPANY top", "COMPANY other"],
            ["DEAL kite other", "DEAL falcon acme", "COVERS cat top"],
            [f"ADVISES {banker} kite" for banker, _ in pairs],
        )
        clients = {name: Client(name) for name in staff}
        rita = Client("rita")
        for banker, trader in pairs:
            clients[banker].expect(f"CALL {trader}", "OK")
        clients["ann"].expect("CALL cat", "OK 301 open")

        for record, statuses in [
            ("COMPANY bolt", ["open", "open"]),
            ("CROSS ann falcon", ["open", "open"]),
            ("OWNS top acme", ["open", "waiting"]),
            ("UNCOVERS cat top", ["open", "open"]),
            ("COVERS cat top", ["open", "waiting"]),
            ("CLOSE falcon", ["open", "open"]),
            ("DEAL owl acme", ["open", "open"]),
            ("ADVISES ann owl", ["open", "waiting"]),
            ("DISOWNS top acme", ["open", "open"]),
            ("DEAL owl top", ["open"]),
            # The rest bear on all of the 300.
            ("OWNS c0-30 other", ["waiting"]),
            ("DISOWNS c0-30 other", ["open"]),
            ("OWNS c1-30 bolt", ["open"]),
            ("DEAL kite bolt", ["waiting"]),
            ("CLOSE kite", ["open"]),
        ]:
            rita.expect(record, "OK")
            assert [line.split()[2] for line in rita.listing("ROOMS 299")] == statuses, record


def a_crossing_that_cannot_fit():
    """No two of 400 rooms have the same traders, so each needs 16,000 grounds of its own."""
    traders, callers = [f"t{i}" for i in range(12)], [f"c{i}" for i in range(8)]
    staff = ["ann", "bob", "dan"] + traders + callers
    with Relay(staff, memory="64M"):
        sisters = [f"x{i}" for i in range(2_000)]
        load(
            [f"COMPANY {name}" for name in ["top", "acme"] + sisters],
            ["DEAL kite acme"] + [f"OWNS top {name}" for name in ["acme"] + sisters],
            [f"COVERS {trader} {name}" for trader in traders for name in sisters],
        )
        clients = {name: Client(name) for name in staff}
        rita = Client("rita")
        clients["bob"].expect("CALL dan", "OK 1 open")
        for at, group in zip(range(400), itertools.combinations(traders, 7)):
            clients[callers[at // 50]].expect(f"CALL ann {' '.join(group)}", "OK")

        rita.expect("CROSS ann kite", "ERR unavailable")
        assert rita.listing("PERSON ann") == rita.listing("WAITING") == rita.notices == []
        rita.expect("WHY 2 2", "ERR missing")
        clients["bob"].expect("SAY 1 hi", "OK")
        rita.expect("CROSS bob kite", "OK 28005")


def a_listing_that_may_not_fit():
    """A decision has 76,003 grounds, since each of 2,000 companies is 30 links from the deal's."""
    traders = [f"t{i}" for i in range(8)]
    with Relay(["ann"] + traders) as relay:
        load(
            ["COMPANY top", "COMPANY acme"],
            [f"COMPANY x{i}-{depth}" for i in range(2_000) for depth in range(30)],
            ["DEAL kite acme", "OWNS top acme"] + [f"OWNS top x{i}-0" for i in range(2_000)],
            [f"OWNS x{i}-{depth} x{i}-{depth + 1}" for depth in range(29) for i in range(2_000)],
            ["ADVISES ann kite"] + [f"COVERS {it} x{i}-29" for it in traders for i in range(2_000)],
        )
        ann, *_traders = [Client(name) for name in ["ann"] + traders]
        ann.expect(f"CALL {' '.join(traders)}", "OK 1 waiting")
        for memory in ["36M", "40M", "44M", "48M", "128M"]:
            relay.kill()
            relay.memory = memory
            relay.start()
            rita = Client("rita", receive_buffer=65_536)
            reply = rita.expect("WHY 1", "")
            if reply != "ERR unavailable" or memory == "128M":
                assert reply == "OK 76004" and all(rita.reply() for _ in range(76_004))
            rita.expect("PING", "OK")


timed("every kind of record", every_kind_of_record)
timed("a crossing that can't fit", a_crossing_that_cannot_fit)
timed("a listing that may not fit", a_listing_that_may_not_fit)
