#!/usr/bin/env python3
"""However a session ends, and in however many rooms, it's out of them and others can talk."""
import socket
import threading
import time

from harness import Client, Relay, enter, timed

MEMBERS = ["eve", "ann"] + [f"m{i}" for i in range(7)]
CALLERS = [f"c{i}" for i in range(200)]
ROOMS = 60 * len(CALLERS)


def keep_reading(client):
    def read():
        try:
            while client.socket.recv(1 << 16):
                pass
        except OSError:
            pass

    threading.Thread(target=read, daemon=True).start()


def fill_the_rooms(clients):
    """Room 1 has bob and dan. The others all wait, since ann knows of a deal and eve trades."""
    records = ["COMPANY top", "COMPANY acme", "OWNS top acme", "DEAL kite acme"]
    enter([clients["rita"]], records + ["ADVISES ann kite", "COVERS eve top"])
    clients.pop("rita").close()
    clients["bob"].expect("CALL dan", "OK 1 open")
    for name in MEMBERS:
        keep_reading(clients[name])
    for name in CALLERS:
        clients[name].socket.sendall(f"CALL {' '.join(MEMBERS)}\n".encode() * 60)
    for name in CALLERS:
        assert all(clients[name].reply().endswith(" waiting") for _ in range(60))


def hang_up(clients, names):
    for name in names:
        clients[name].socket.shutdown(socket.SHUT_RDWR)


def expect_rooms(rita, count, without):
    """Waits until the last room has been judged again, and then looks at them all."""
    while rita.listing("WAITING"):
        time.sleep(0.1)
    rooms = [line for after in range(1, ROOMS + 1, 100) for line in rita.listing(f"ROOMS {after}")]
    assert len(rooms) == count and not any(without in line.split() for line in rooms)


def end_session(title, end, rooms_left):
    staff = ["bob", "dan"] + MEMBERS + CALLERS
    with Relay(staff, memory="64M"):
        clients = {name: Client(name) for name in staff + ["rita"]}
        fill_the_rooms(clients)
        end(clients)
        time.sleep(0.2)
        timed(title, lambda: clients["bob"].expect("SAY 1 hi", "OK"))
        rita = Client("rita")
        expect_rooms(rita, rooms_left, without="eve")
        rita.expect("CROSS bob kite", "OK")
        Client("eve").expect("CALL dan", f"OK {ROOMS + 2} open")


end_session("one hangs up", lambda clients: hang_up(clients, ["eve"]), ROOMS)
end_session("one signs in again", lambda clients: clients.update(eve=Client("eve")), ROOMS)
end_session("all hang up", lambda clients: hang_up(clients, MEMBERS), 0)
