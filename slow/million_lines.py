#!/usr/bin/env python3
"""Keeps a million lines, or as many millions as the argument says, and prints what they cost.

Each has 100 bytes. Half are in calls of 20 lines, and half in calls of 1,000. The short calls all go
through the queue. The relay gets 128 MB of memory, unless STET_MEMORY is set.
"""
import os
import random
import statistics
import sys
import time

sys.path.insert(0, os.path.join(os.path.dirname(__file__), "..", "test"))
from harness import Client, Relay, timed

MILLIONS = int(sys.argv[1]) if len(sys.argv) > 1 else 1
PAIRS = [(f"caller{i}", f"callee{i}") for i in range(500)]
LETTERS = "abcdefghijklmnopqrstuvwxyz"
WORDS = ["".join(random.choices(LETTERS, k=random.randint(2, 8))) for _ in range(5_000)]


def sentence():
    return " ".join(random.choices(WORDS, k=40))[:100]


def send_to_each(clients, requests):
    """Returns each client's last reply. They send together, and so share the waits for the disk."""
    for client, lines in zip(clients, requests):
        client.socket.sendall("".join(f"{line}\n" for line in lines).encode())
    last = []
    for client, lines in zip(clients, requests):
        replies = [client.reply() for _ in lines]
        assert all(reply.startswith("OK") for reply in replies), replies
        client.notices.clear()
        last.append(replies[-1])
    return last


def call_together(callers):
    replies = send_to_each(callers, [[f"CALL {callee}"] for _, callee in PAIRS])
    return [reply.split()[1] for reply in replies]


def talk(callers, callees, rooms):
    send_to_each(callers, [[f"SAY {room} {sentence()}" for _ in range(20)] for room in rooms])
    send_to_each(callees, [["PING"]] * len(callees))


def keep_a_million():
    """Returns the numbers of the short calls."""
    callers, callees = ([Client(pair[side]) for pair in PAIRS] for side in (0, 1))
    long_rooms, short_rooms = call_together(callers), []
    for _ in range(50):
        rooms = call_together(callers)
        talk(callers, callees, rooms)
        send_to_each(callers, [[f"LEAVE {room}"] for room in rooms])
        talk(callers, callees, long_rooms)
        short_rooms += rooms
    for client in callers + callees:
        client.close()
    return short_rooms


def review(calls):
    """Flags them all, and clears all but the last 100."""
    rita = Client("rita")
    for request, chosen in [("FLAG {} odd", calls), ("CLEAR {} fine", calls[:-100])]:
        for at in range(0, len(chosen), 1_000):
            send_to_each([rita], [[request.format(call) for call in chosen[at : at + 1_000]]])
    rita.close()


def memory(relay):
    with open(f"/proc/{relay.process.pid}/status") as status:
        fields = dict(line.split(":") for line in status)
    now, most = (int(fields[name].split()[0]) // 1_000 for name in ["VmRSS", "VmHWM"])
    return f"{now} MB of memory, and {most} MB at most"


def disk(relay):
    sizes = {
        os.path.join(folder, name): os.path.getsize(os.path.join(folder, name))
        for folder, _, names in os.walk(relay.data)
        for name in names
    }
    reserve = sum(size for path, size in sizes.items() if path.endswith("room"))
    return f"{(sum(sizes.values()) - reserve) // 10**6} MB of disk, and {reserve // 10**6} in reserve"


def typical(title, action):
    times = []
    for _ in range(200):
        began = time.monotonic()
        action()
        times.append(time.monotonic() - began)
    print(f"  {title}: {statistics.median(times) * 1e3:.2f} ms, at worst {max(times) * 1e3:.0f}")
    assert statistics.median(times) < 0.05, f"{title} has become slow"


def time_requests():
    ann, bob, rita = Client("ann"), Client("bob"), Client("rita")
    room = ann.expect("CALL bob", "OK").split()[1]
    assert len(rita.listing("TRANSCRIPT 1 700")) == len(rita.listing("QUEUE")) == 100
    typical("SAY", lambda: ann.expect(f"SAY {room} {sentence()}", "OK"))
    typical("TRANSCRIPT", lambda: rita.listing(f"TRANSCRIPT {random.randint(1, 500)} 700"))
    typical("TALKS", lambda: rita.listing(f"TALKS {random.choice(PAIRS)[0]}"))
    typical("QUEUE", lambda: rita.listing("QUEUE"))
    reader = Client(PAIRS[0][0])
    assert len(reader.listing("RECAP 1 700")) == 100
    typical("RECAP", lambda: reader.listing(f"RECAP 1 {random.randint(0, 900)}"))
    for client in [ann, bob, rita, reader]:
        client.close()


def main():
    staff = ["ann", "bob"] + [name for pair in PAIRS for name in pair]
    with Relay(staff, memory=os.environ.get("STET_MEMORY", "128M")) as relay:
        for million in range(1, MILLIONS + 1):
            review(timed(f"saying million {million}", keep_a_million))
            print(f"  {disk(relay)}; {memory(relay)}")
            time_requests()
            relay.kill()
            timed("  starting after a kill", relay.start)
            time_requests()
            print(f"  {memory(relay)}")


main()
