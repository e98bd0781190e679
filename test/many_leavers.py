#!/usr/bin/env python3
"""A whole bank drops off the list. The relay names everyone, and `--left` can name them all too."""
import subprocess

from harness import Client, Relay, list_people, load, timed

TRADERS = [f"t{i:031}" for i in range(9_000)]  # Their names are as long as a name can be.


def main():
    with Relay(TRADERS) as relay:
        load(["COMPANY acme"], ["DEAL falcon acme"], [f"COVERS {name} acme" for name in TRADERS])
        relay.kill()

        list_people([], ["rita"])
        refusal = timed(
            "refusing",
            lambda: subprocess.run(relay.command, capture_output=True, text=True, timeout=60),
        )
        assert refusal.returncode == 2 and refusal.stdout == ""
        named = [line.split()[1] for line in refusal.stderr.splitlines() if "--left" in line]
        assert sorted(named) == TRADERS
        assert "acme" not in refusal.stderr and "falcon" not in refusal.stderr

        # Linux limits one argument to 128 KB.
        options = [f"--left={','.join(TRADERS[i::3])}" for i in range(3)]
        timed("starting", lambda: relay.start(*options))
        assert len(Client("rita").listing(f"PERSON {TRADERS[-1]}")) == 1


main()
