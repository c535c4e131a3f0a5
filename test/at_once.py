#!/usr/bin/env python3
"""Checks on the built server that a closure doesn't wait for 500 kiosks' searches of the largest map."""
import time
from contextlib import contextmanager

from harness import grid, open_sessions, serving, sign_in, timed, write_map

# The kiosk reaches the grid's corner by ENTRY. NEAR and then FAR lead from it to a dead end.
ENTRY, NEAR, FAR = "l124500", "l124501", "l124502"
write_map(
    250 * 250 + 3,
    [(a + 3, b + 3) for a, b in grid(250)] + [(0, 3), (0, 1), (1, 2)],
)


@contextmanager
def at_once(what):
    began = time.monotonic()
    with timed(what):
        yield
    assert time.monotonic() - began < 1


def wait_falls_where_nobody_can_go(flags):
    with serving(f"dead end {flags}", memory="20G", flags=flags):
        staff = sign_in()
        assert staff.ask(f"COMMIT wait={FAR}:300") == "OK version=1"
        kiosks = open_sessions(500, total=4990)
        assert staff.ask(f"COMMIT close={NEAR}") == "OK version=2"
        assert staff.ask(f"COMMIT wait={FAR}:290") == "OK version=3"
        time.sleep(0.1)
        with at_once(f"a closure follows a wait that falls in a dead end, with {flags}"):
            assert staff.ask("COMMIT close=s5000") == "OK version=4"
            assert all(kiosk.line() == "STALE version=4" for kiosk in kiosks)


wait_falls_where_nobody_can_go(["--quiet-seconds", "60"])
wait_falls_where_nobody_can_go([])
