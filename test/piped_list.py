#!/usr/bin/env python3
"""However the list of people reaches the relay, it never starts with a role that it doesn't know."""
import subprocess

from harness import PORT, token

RELAY = f'"$PROGRAM" --listen 127.0.0.1:{PORT} --people'


def run(command):
    """Returns the relay's exit code, which is 124 if it was still running, and its errors."""
    relay = subprocess.run(["bash", "-c", command], capture_output=True, text=True)
    return relay.returncode, relay.stderr


def main():
    with open("people", "w") as people:
        people.writelines(f"{name} 1 {token(name)}\n" for name in ["rita", "sam"])
        people.writelines(f"{name} 0 {token(name)}\n" for name in ["ann", "bob", "cat"])
        people.write(f"rita 2 {token('spare')}\n")
    code, _ = run(f"cat people | timeout 10 {RELAY} /dev/stdin")
    assert code == 2, f"a second token with role 2 came through a pipe, and the exit code was {code}"


main()
