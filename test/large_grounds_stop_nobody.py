#!/usr/bin/env python3
"""With little memory, 550 rooms whose decisions each rest on 16,000 records stop nobody."""
import contextlib
import time

from harness import Client, Relay, enter, load, timed

TRADERS = [f"t{i}" for i in range(7)]
CALLERS = [f"c{i}" for i in range(11)]
STAFF = ["ann", "bob", "dan", "eve"] + TRADERS + CALLERS
LONGEST_PAUSE = 3  # In seconds. It's over ten times what one should take.


def load_traded_sisters():
    """Each trader covers 2,000 sisters of the deal's company."""
    sisters = [f"x{i}" for i in range(2_000)]
    load(
        [f"COMPANY {name}" for name in ["top", "acme"] + sisters],
        ["DEAL kite acme"] + [f"OWNS top {name}" for name in ["acme"] + sisters],
        [f"COVERS {trader} {name}" for trader in TRADERS for name in sisters],
    )


@contextlib.contextmanager
def large_rooms(records, status):
    """Room 1 has bob and dan. Each of the others has ann, eve and all the traders."""
    with Relay(STAFF, memory="128M"):
        load_traded_sisters()
        clients = {name: Client(name) for name in STAFF + ["rita"]}
        enter([clients["rita"]], records)
        clients["bob"].expect("CALL dan", "OK 1 open")
        for at in range(550):
            caller = clients[CALLERS[at // 50]]
            caller.expect(f"CALL ann eve {' '.join(TRADERS)}", f"OK {at + 2} {status}")
        yield clients


def a_crossing_bears_on_them_all():
    with large_rooms([], "open") as clients:
        rita = clients["rita"]
        timed("the crossing", lambda: rita.expect("CROSS ann kite", "OK 18005"))
        clients["ann"].expect("SAY 2 psst", "ERR waiting")
        rita.expect("PING", "OK")
        clients["bob"].expect("SAY 1 hi", "OK")
        grounds = rita.listing("WHY 2")[1:]
        assert len(grounds) == 2 + 2_001 + 14_000 and rita.listing("WHY 551")[1:] == grounds


def expect_service(clients):
    """Judging all the rooms takes several seconds, and nobody has to wait for that."""
    began = time.monotonic()
    clients["bob"].expect("SAY 1 hi", "OK")
    assert time.monotonic() - began < LONGEST_PAUSE, "bob had to wait for eve's rooms"
    clients["dan"].expect("CALL ann", "OK 552 open")
    rita, rest = clients["rita"], " ".join(TRADERS)
    rooms = [line for after in range(1, 551, 100) for line in rita.listing(f"ROOMS {after}")]
    assert rooms[:550] == [f"ROOM {at + 2} waiting c{at // 50} ann {rest}" for at in range(550)]


def eve_hangs_up():
    with large_rooms(["ADVISES ann kite"], "waiting") as clients:
        clients["eve"].close()
        time.sleep(0.2)
        expect_service(clients)
        Client("eve")
        clients["rita"].expect("CROSS bob kite", "OK 18006")


def eve_signs_in_again():
    with large_rooms(["ADVISES ann kite"], "waiting") as clients:
        eve = Client("eve")
        eve.expect("SAY 2 hi", "ERR missing")
        expect_service(clients)


a_crossing_bears_on_them_all()
eve_hangs_up()
eve_signs_in_again()
