#!/usr/bin/env python3
"""However the list of people reaches the relay, it starts only if it has checked every line."""
import os
import subprocess

from harness import PORT, list_people, token

RELAY = f'exec timeout 20 "$PROGRAM" --listen 127.0.0.1:{PORT} --people'

ORDINARY_FILES = [f"{RELAY} people", f"{RELAY} link", f"{RELAY} /dev/stdin < people"]
PIPES = [
    f"{RELAY} /dev/stdin < <(cat people)",
    f"{RELAY} <(cat people)",
    f"timeout 20 cp people fifo & {RELAY} fifo",
]
BAD_LINES = [f"{start} {token('spare')}\n" for start in ["rita 2", "zed 2", "rita 0", "Zed 0"]]


def outcome(command):
    """Returns "started", or else the relay's exit code."""
    relay = subprocess.Popen(["bash", "-c", command], stdout=subprocess.PIPE)
    if not relay.stdout.readline().startswith(b"listening"):
        return relay.wait()
    relay.terminate()
    relay.wait()
    return "started"


def main():
    os.symlink("people", "link")
    os.mkfifo("fifo")
    for last_line in BAD_LINES + [""]:
        list_people(["ann", "bob", "cat"], ["rita", "sam"])
        with open("people", "a") as people:
            people.write(last_line)

        for command in ORDINARY_FILES + PIPES:
            due = "started" if command in ORDINARY_FILES and not last_line else 2
            found = outcome(command)
            assert found == due, f"{command}, ending in {last_line!r}: {found}, and not {due}"


main()
