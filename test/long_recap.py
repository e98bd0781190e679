#!/usr/bin/env python3
"""A page of a recap takes no longer for being far into a long call, or for a reader who left it."""
import sys
import time

from harness import Client, Relay

LINES = int(sys.argv[1]) if len(sys.argv) > 1 else 20_000
BATCH = 500


def have_a_long_call(ann, bob, cat, rita):
    """Cat leaves after the first batch of lines, and rita flags the call after each."""
    ann.expect("CALL bob cat", "OK 1 open")
    for done in range(0, LINES, BATCH):
        ann.socket.sendall("".join(f"SAY 1 line-{done + i + 1}\n" for i in range(BATCH)).encode())
        assert [ann.reply() for _ in range(BATCH)] == ["OK"] * BATCH
        bob.expect("PING", "OK")
        rita.expect("FLAG 1 odd", "OK")
        if done == 0:
            cat.expect("LEAVE 1", "OK")


def read_back(client):
    lines = []
    while page := client.listing(f"RECAP 1 {len(lines)}"):
        lines += [(row.split()[2], row.split()[5]) for row in page]
    return lines


def best_time(title, client, after):
    """Takes the best of many tries, since other scripts are running."""
    times = []
    for _ in range(50):
        began = time.monotonic()
        client.listing(f"RECAP 1 {after}")
        times.append(time.monotonic() - began)
    print(f"{title}: {min(times) * 1e3:.2f} ms")
    return min(times)


def main():
    with Relay(["ann", "bob", "cat"]):
        ann, bob, cat, rita = (Client(name) for name in ["ann", "bob", "cat", "rita"])
        have_a_long_call(ann, bob, cat, rita)
        said = [(str(n), f"line-{n}") for n in range(1, LINES + 1)]
        assert read_back(bob) == said
        assert read_back(cat) == said[:BATCH]

        # Reading the whole call would take about 40 times as long as the first page.
        limit = 10 * best_time("the first page", bob, 0)
        assert best_time("the last page", bob, LINES - 100) < limit
        assert best_time("a leaver's last page", cat, BATCH - 50) < limit


main()
