#!/usr/bin/env python3
"""Lists the largest page of each kind: full rooms, the longest names, lines and notes."""
from harness import Client, Relay, enter, timed

STAFF = [f"p{i:031}" for i in range(10)]
CHAPERONE, REVIEWER = "c" * 32, "r" * 32


def fill(request):
    """Makes a request as long as it can be, with characters of more than one byte."""
    room = 4_096 - len(request)
    return request + "é" * (room // 2) + "x" * (room % 2)


def main():
    with Relay(STAFF, [CHAPERONE, REVIEWER]) as relay:
        chaperone, *staff = clients = [Client(name) for name in [CHAPERONE] + STAFF]
        enter([chaperone], ["COMPANY acme", "DEAL owl acme", f"COVERS {STAFF[0]} acme"])
        enter([chaperone], [f"CROSS {name} owl" for name in STAFF[:2]])
        for call in range(1, 102):
            caller = call % 2
            callees = " ".join(name for name in STAFF if name != STAFF[caller])
            staff[caller].expect(f"CALL {callees}", f"OK {call} waiting")
            chaperone.expect(f"JOIN {call}", "OK")
            chaperone.expect(f"SAY {call} hello", "OK")

        line, note = fill("SAY 2 "), fill("CLEAR 2 ")
        for _ in range(100):
            staff[0].expect(line, "OK")
            for client in clients:
                client.expect("PING", "OK")

        relay.kill()
        relay.start()
        reviewer = Client(REVIEWER)
        for request in ["QUEUE", f"TALKS {CHAPERONE}"]:
            talks = timed(request[:5], lambda: reviewer.listing(request))
            assert [talk.split()[1] for talk in talks] == [str(call) for call in range(1, 101)]
            assert talks[1].endswith(f" ended due {' '.join(STAFF)}")

        said = timed("TRANSCRIPT", lambda: reviewer.listing("TRANSCRIPT 2 1"))
        ending = f"1 {STAFF[0]} {','.join(STAFF[1:])},@{CHAPERONE} {line[6:]}"
        assert [entry.split(" ", 4)[4] for entry in said] == [ending] * 100

        enter([reviewer], [note] * 100)
        cleared = reviewer.listing("TRANSCRIPT 2 101")
        assert [entry.split(" ", 4)[4] for entry in cleared] == [f"{REVIEWER} {note[8:]}"] * 100

        reader = Client(STAFF[9])
        past = timed("RECAP", lambda: reader.listing("RECAP 2 1"))
        times = [entry.split()[3] for entry in said]
        assert past == [f"PAST 2 {n} {at} {STAFF[0]} {line[6:]}" for n, at in enumerate(times, 2)]
        assert reader.listing("RECAP 2 101") == []


main()
