"""What the scripts share, to start the built relay and talk to it.

The test runner sets PROGRAM and PORT, and starts each script in an empty folder.
"""
import os
import resource
import shutil
import socket
import subprocess
import tempfile
import time

PORT = int(os.environ["PORT"])
LOADERS = [f"r{i}" for i in range(50)]  # These are the reviewers whom `load` signs in.


def token(name):
    return f"{name}-0123456789abcdef"


def list_people(staff, reviewers):
    with open("people", "w") as people:
        people.writelines(f"{name} 0 {token(name)}\n" for name in staff)
        people.writelines(f"{name} 1 {token(name)}\n" for name in reviewers)


class Relay:
    """Runs the relay on fresh data, for the length of a `with` block. `memory` sets STET_MEMORY."""

    def __init__(self, staff, reviewers=("rita",), memory=None):
        list_people(staff, [*reviewers, *LOADERS])
        self.memory = memory
        self.data = tempfile.mkdtemp(dir=".")
        self.command = [os.environ["PROGRAM"], "--listen", f"127.0.0.1:{PORT}"]
        self.command += ["--people", "people", "--data", self.data]

    def __enter__(self):
        # Each connection takes a file here and another in the relay, which inherits this limit.
        _, most_files = resource.getrlimit(resource.RLIMIT_NOFILE)
        resource.setrlimit(resource.RLIMIT_NOFILE, (most_files, most_files))
        self.start()
        return self

    def __exit__(self, *_failure):
        self.kill()
        shutil.rmtree(self.data)

    def start(self, *options):
        environment = {**os.environ, "STET_MEMORY": self.memory} if self.memory else None
        command = [*self.command, *options]
        self.process = subprocess.Popen(command, stdout=subprocess.PIPE, env=environment)
        assert self.process.stdout.readline().startswith(b"listening"), "the relay didn't start"

    def kill(self):
        self.process.kill()
        self.process.wait()

    def stop(self, seconds):
        self.process.terminate()
        assert self.process.wait(seconds) == 0, "the relay didn't stop cleanly"


class Client:
    def __init__(self, name, receive_buffer=None):
        self.socket = socket.socket()
        self.socket.settimeout(60)
        if receive_buffer:
            self.socket.setsockopt(socket.SOL_SOCKET, socket.SO_RCVBUF, receive_buffer)
        self.socket.connect(("127.0.0.1", PORT))
        self.lines = self.socket.makefile(encoding="utf-8")
        self.notices = []
        self.expect(f"LOGIN {token(name)}", "OK")

    def reply(self):
        while (line := self.lines.readline().rstrip("\n")).startswith("* "):
            self.notices.append(line)
        return line

    def expect(self, request, start):
        self.socket.sendall(f"{request}\n".encode())
        reply = self.reply()
        assert reply.startswith(start), f"{request[:60]} gave {reply!r}"
        return reply

    def listing(self, request):
        return [self.reply() for _ in range(int(self.expect(request, "OK").split()[1]))]

    def close(self):
        self.lines.close()
        self.socket.close()


def enter(reviewers, records):
    """Spreads the records over the reviewers, so that they share the waits for the disk."""
    for at in range(0, len(records), 1_000):
        batch = records[at : at + 1_000]
        shares = [(it, batch[i :: len(reviewers)]) for i, it in enumerate(reviewers)]
        for reviewer, share in shares:
            reviewer.socket.sendall("".join(f"{record}\n" for record in share).encode())
        for reviewer, share in shares:
            for record in share:
                assert reviewer.reply().startswith("OK"), f"{record} was rejected"


def load(*batches):
    """Enters one batch after another. The records within a batch may be entered in any order."""
    reviewers = [Client(name) for name in LOADERS]
    for records in batches:
        enter(reviewers, records)
    for reviewer in reviewers:
        reviewer.close()


def timed(title, action):
    began = time.monotonic()
    result = action()
    print(f"{title}: {time.monotonic() - began:.2f} s")
    return result
