#!/usr/bin/env python3
"""The largest room that the limits allow is judged, and its grounds are all there after a kill."""
from harness import Client, Relay, load, timed

STAFF = [f"p{i}" for i in range(11)]
ROOM = STAFF[:10]


def load_to_every_limit():
    """One family of 32 generations. Everyone trades 2,000 of it, and is on 100 deals about 20."""
    traded = [f"traded{i}" for i in range(2_000)]
    targets = [f"target{i}" for i in range(2_000)]
    load(
        [f"COMPANY {name}" for name in [f"g{i}" for i in range(31)] + traded + targets],
        [f"OWNS g{i} g{i + 1}" for i in range(30)],
        [f"OWNS g30 {name}" for name in traded + targets],
        [f"COVERS {person} {name}" for person in ROOM for name in traded],
        [f"DEAL d{i // 20} {targets[i % 2_000]}" for i in range(20_000)],
        [f"ADVISES {ROOM[i // 100]} d{i}" for i in range(1_000)],
    )


def main():
    with Relay(STAFF) as relay:
        timed("entering the records", load_to_every_limit)
        rita = Client("rita")
        caller, listener, *_others = [Client(name) for name in STAFF]

        caller.expect(f"CALL {' '.join(STAFF[1:])}", "ERR limit")
        timed("the call", lambda: caller.expect(f"CALL {' '.join(ROOM[1:])}", "OK 1 waiting"))
        grounds = timed("its grounds", lambda: rita.listing("WHY 1"))[1:]
        assert len(grounds) == 4_000 + 20_000 + 20_000 + 1_000
        assert len(rita.listing("PERSON p0")) == 2_100

        longest = "x" * (4_096 - len("SAY 1 "))
        caller.expect(f"SAY 1 {longest}", "ERR waiting")
        rita.expect("JOIN 1", "OK")
        caller.expect(f"SAY 1 {longest}", "OK")
        timed("judging it again", lambda: rita.expect("DISOWNS g30 traded0", "OK"))
        rita.expect("OWNS target0 traded0", "ERR limit")
        rita.expect("DISOWNS g30 target0", "OK")
        rita.expect("OWNS target0 traded0", "OK")
        listener.expect("PING", "OK")
        assert listener.notices[2:] == [f"* LINE 1 p0 {longest}", "* CLOSED 1 refused"]

        relay.kill()
        timed("restarting", relay.start)
        assert Client("rita").listing("WHY 1 1")[1:] == grounds
        relay.stop(seconds=20)


main()
