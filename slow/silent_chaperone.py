#!/usr/bin/env python3
"""A chaperone sends nothing, and her client reads slowly. Her room has to wait after 2 minutes.

A simulated client can't read slowly, so this takes those minutes on a real socket.
"""
import os
import sys
import time

sys.path.insert(0, os.path.join(os.path.dirname(__file__), "..", "test"))
from harness import Client, Relay, enter


def main():
    with Relay(["ann", "cat"]):
        rita, ann, cat = Client("rita", receive_buffer=4_096), Client("ann"), Client("cat")
        enter([rita], ["COMPANY acme", "COMPANY labs", "OWNS acme labs"])
        enter([rita], ["DEAL falcon labs", "ADVISES ann falcon", "COVERS cat acme"])
        ann.expect("CALL cat", "OK 1 waiting")
        rita.expect("JOIN 1", "OK")

        joined = time.monotonic()
        while time.monotonic() - joined < 115:
            ann.expect(f"SAY 1 {'x' * 4_000}", "OK")
            cat.expect("PING", "OK")
            rita.socket.recv(1_024)
            time.sleep(0.5)

        time.sleep(10)
        ann.expect("SAY 1 psst", "ERR waiting")


main()
