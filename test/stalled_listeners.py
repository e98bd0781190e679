#!/usr/bin/env python3
"""However many listeners stop reading, only what's meant for them is turned away."""
from harness import Client, small_relay, timed


def line(number):
    return f"{number:04}" * 1_000


def talk_until_slow(eve, calls):
    """Says a line to each room in turn. Returns how many each accepted before it was slow."""
    accepted = dict.fromkeys(calls, 0)
    while calls:
        replies = [eve.expect(f"SAY {call} {line(accepted[call])}", "") for call in calls]
        assert set(replies) <= {"OK", "ERR slow"}, set(replies)
        calls = [call for call, reply in zip(calls, replies) if reply == "OK"]
        for call in calls:
            accepted[call] += 1
    return accepted


def stall(rooms, size):
    groups = [[f"p{room}-{seat}" for seat in range(size)] for room in range(rooms)]
    with small_relay(["ann", "bob", "dan", "eve"] + sum(groups, [])):
        ann, bob, eve = Client("ann"), Client("bob"), Client("eve")
        listeners = [Client(name) for group in groups for name in group]
        ann.expect("CALL bob", "OK 1 open")
        calls = [int(eve.expect(f"CALL {' '.join(group)}", "OK").split()[1]) for group in groups]
        accepted = talk_until_slow(eve, calls)

        ann.expect("SAY 1 hi", "OK")
        bob.expect("CALL ann", f"OK {rooms + 2} open")
        Client("dan")
        for listener, call in [(listeners[0], calls[0]), (listeners[-1], calls[-1])]:
            listener.expect("PING", "OK")
            assert listener.notices[1:] == [
                f"* LINE {call} eve {line(number)}" for number in range(accepted[call])
            ]


for rooms, size in [(3, 9), (12, 9)]:
    timed(f"{rooms} rooms of {size} listeners", lambda: stall(rooms, size))
