#!/usr/bin/env python3
"""Chat pauses while rooms are judged again. That has to be brief, however many share a trader."""
import time

from harness import Client, Relay, load

TRADERS = [f"t{i}" for i in range(8)]
CALLERS = [f"c{i}" for i in range(20)]
LONGEST_PAUSE = 3  # In seconds. It's over ten times what one should take.


def load_wide_coverage():
    """Each trader covers 2,000 companies, and each of those has a parent."""
    load(
        [f"COMPANY {kind}{i}" for kind in ["traded", "parent"] for i in range(2_000)],
        [f"OWNS parent{i} traded{i}" for i in range(2_000)],
        [f"COVERS {name} traded{i}" for name in TRADERS for i in range(2_000)],
        ["COMPANY acme"],
        ["DEAL falcon acme"],
    )


def fill_the_rooms():
    """Ann and all the traders are in each of 1,000 rooms."""
    clients = {name: Client(name) for name in ["ann"] + TRADERS + CALLERS}
    for name in CALLERS:
        for _ in range(50):
            clients[name].expect(f"CALL ann {' '.join(TRADERS)}", "OK")
    return clients


def expect_brief(title, action):
    began = time.monotonic()
    action()
    pause = time.monotonic() - began
    print(f"{title}: {pause:.2f} s")
    assert pause < LONGEST_PAUSE, f"{title} paused every room for {pause:.1f} s"


def main():
    with Relay(["ann"] + TRADERS + CALLERS):
        load_wide_coverage()
        clients = fill_the_rooms()
        rita = Client("rita")
        for record, status in [
            ("CROSS ann falcon", "open"),
            ("OWNS parent0 acme", "waiting"),
            ("DEAL owl acme", "waiting"),
            ("ADVISES ann owl", "waiting"),
            ("UNCOVERS t0 traded0", "waiting"),
            ("COVERS t0 traded0", "waiting"),
            ("CLOSE owl", "waiting"),
            ("DISOWNS parent0 acme", "open"),
        ]:
            expect_brief(record, lambda: rita.expect(record, "OK"))
            assert [line.split()[2] for line in rita.listing("ROOMS 900")] == [status] * 100
            for client in clients.values():
                client.expect("PING", "OK")

        expect_brief("leaving every room", lambda: Client("t7"))
        expect_brief("refusing every room", lambda: rita.expect("DEAL falcon traded1", "OK"))
        assert rita.listing("ROOMS") == []


main()
