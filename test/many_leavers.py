#!/usr/bin/env python3
"""A whole bank drops off the list. The relay names everyone, and `--left` can name them all too."""
import subprocess

from harness import COMMAND, Client, enter, list_people, start, timed

TRADERS = [f"t{i:031}" for i in range(9_000)]  # Their names are as long as a name can be.
REVIEWERS = [f"r{i}" for i in range(50)]


def fill_the_books():
    reviewers = [Client(name) for name in REVIEWERS]
    enter(reviewers[:1], ["COMPANY acme", "DEAL falcon acme"])
    enter(reviewers, [f"COVERS {name} acme" for name in TRADERS])
    for reviewer in reviewers:
        reviewer.close()


def main():
    list_people(TRADERS, REVIEWERS)
    server = start()
    try:
        fill_the_books()
        server.kill()
        server.wait()

        list_people([], REVIEWERS)
        refusal = timed(
            "refusing", lambda: subprocess.run(COMMAND, capture_output=True, text=True, timeout=60)
        )
        assert refusal.returncode == 2 and refusal.stdout == ""
        named = [line.split()[1] for line in refusal.stderr.splitlines() if "--left" in line]
        assert sorted(named) == TRADERS
        assert "acme" not in refusal.stderr and "falcon" not in refusal.stderr

        # Linux limits one argument to 128 KB.
        options = [f"--left={','.join(TRADERS[i::3])}" for i in range(3)]
        server = timed("starting", lambda: start(*options))
        assert len(Client("r0").listing(f"PERSON {TRADERS[-1]}")) == 1
    finally:
        server.kill()


main()
