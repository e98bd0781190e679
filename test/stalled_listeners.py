#!/usr/bin/env python3
"""However many listeners stop reading, only what's meant for them is turned away."""
from harness import Client, Relay, timed

READERS = [f"reader{i}" for i in range(10)]


def line(number):
    return f"{number:04}" * 1_000


def talk_until_slow(eve, calls):
    """Says a line to each room in turn. Returns how many each accepted before it was slow."""
    accepted = dict.fromkeys(calls, 0)
    while calls:
        replies = [eve.expect(f"SAY {call} {line(accepted[call])}", "") for call in calls]
        assert set(replies) <= {"OK", "ERR slow"}, set(replies)
        calls = [call for call, reply in zip(calls, replies) if reply == "OK"]
        for call in calls:
            accepted[call] += 1
    return accepted


def talk_together(clients):
    """These all read, so none is slow, even with the longest lines from all the others at once."""
    call = clients[0].expect(f"CALL {' '.join(READERS[1:])}", "OK").split()[1]
    for number in range(20):
        for client in clients:
            client.socket.sendall(f"SAY {call} {line(number)}\n".encode())
        assert [client.reply() for client in clients] == ["OK"] * len(clients)
        for client in clients:
            client.expect("PING", "OK")


def stall(rooms, size):
    groups = [[f"p{room}-{seat}" for seat in range(size)] for room in range(rooms)]
    with Relay(["ann", "bob", "dan", "eve"] + READERS + sum(groups, []), memory="128M"):
        ann, bob, eve = Client("ann"), Client("bob"), Client("eve")
        listeners = [Client(name, receive_buffer=16_384) for group in groups for name in group]
        ann.expect("CALL bob", "OK 1 open")
        calls = [int(eve.expect(f"CALL {' '.join(group)}", "OK").split()[1]) for group in groups]
        accepted = talk_until_slow(eve, calls)

        ann.expect("SAY 1 hi", "OK")
        bob.expect("CALL ann", f"OK {rooms + 2} open")
        Client("dan")
        talk_together([Client(name) for name in READERS])
        for listener, call in [(listeners[0], calls[0]), (listeners[-1], calls[-1])]:
            listener.expect("PING", "OK")
            assert listener.notices[1:] == [
                f"* LINE {call} eve {line(number)}" for number in range(accepted[call])
            ]


for rooms, size in [(3, 9), (12, 9), (60, 1), (40, 9)]:
    timed(f"{rooms} rooms of {size} listeners", lambda: stall(rooms, size))
