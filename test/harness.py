"""What the scripts share, to start the built relay and talk to it.

The test runner sets PROGRAM and PORT, and starts each script in an empty folder.
"""
import contextlib
import os
import resource
import socket
import subprocess
import tempfile
import time

PORT = int(os.environ["PORT"])
COMMAND = [os.environ["PROGRAM"], "--listen", f"127.0.0.1:{PORT}", "--people", "people"]


def token(name):
    return f"{name}-0123456789abcdef"


def list_people(staff, reviewers):
    with open("people", "w") as people:
        people.writelines(f"{name} 0 {token(name)}\n" for name in staff)
        people.writelines(f"{name} 1 {token(name)}\n" for name in reviewers)


def start(*options, memory=None):
    environment = {**os.environ, "STET_MEMORY": memory} if memory else None
    server = subprocess.Popen([*COMMAND, *options], stdout=subprocess.PIPE, env=environment)
    assert server.stdout.readline().startswith(b"listening"), "the relay didn't start"
    return server


class Client:
    def __init__(self, name, receive_buffer=None):
        self.socket = socket.socket()
        self.socket.settimeout(60)
        if receive_buffer:
            self.socket.setsockopt(socket.SOL_SOCKET, socket.SO_RCVBUF, receive_buffer)
        self.socket.connect(("127.0.0.1", PORT))
        self.lines = self.socket.makefile(encoding="utf-8")
        self.notices = []
        self.expect(f"LOGIN {token(name)}", "OK")

    def reply(self):
        while (line := self.lines.readline().rstrip("\n")).startswith("* "):
            self.notices.append(line)
        return line

    def expect(self, request, start):
        self.socket.sendall(f"{request}\n".encode())
        reply = self.reply()
        assert reply.startswith(start), f"{request[:60]} gave {reply!r}"
        return reply

    def listing(self, request):
        return [self.reply() for _ in range(int(self.expect(request, "OK").split()[1]))]

    def close(self):
        self.lines.close()
        self.socket.close()


def enter(reviewers, records):
    """Spreads the records over the reviewers, so that they share the waits for the disk."""
    for at in range(0, len(records), 1_000):
        batch = records[at : at + 1_000]
        shares = [(it, batch[i :: len(reviewers)]) for i, it in enumerate(reviewers)]
        for reviewer, share in shares:
            reviewer.socket.sendall("".join(f"{record}\n" for record in share).encode())
        for reviewer, share in shares:
            for record in share:
                assert reviewer.reply().startswith("OK"), f"{record} was rejected"


@contextlib.contextmanager
def small_relay(staff, reviewers=(), memory="128M"):
    """Runs a relay with little memory, on fresh data."""
    _, most_files = resource.getrlimit(resource.RLIMIT_NOFILE)
    resource.setrlimit(resource.RLIMIT_NOFILE, (most_files, most_files))
    list_people(staff, reviewers)
    with tempfile.TemporaryDirectory(dir=".") as data:
        server = start("--data", data, memory=memory)
        try:
            yield
        finally:
            server.kill()
            server.wait()


def timed(title, action):
    began = time.monotonic()
    result = action()
    print(f"{title}: {time.monotonic() - began:.2f} s")
    return result
