#!/usr/bin/env python3
"""Checks on the built server that a closure doesn't wait for 500 kiosks' searches of the largest map."""
import selectors
import time
from concurrent.futures import ThreadPoolExecutor
from contextlib import contextmanager

from harness import open_sessions, serving, sign_in, timed, write_grid_with_entry

LINKS = write_grid_with_entry(250, has_dead_end=True)


@contextmanager
def at_once(what):
    began = time.monotonic()
    with timed(what):
        yield
    assert time.monotonic() - began < 1


def hear(kiosks, is_done):
    """Reads until `is_done` of each kiosk's lines, and gives them with the seconds that they took.

    What has already arrived took 0. Only the first line of each reply is kept.
    """
    heard, rest = {kiosk: [] for kiosk in kiosks}, {kiosk: b"" for kiosk in kiosks}
    began, timeout = time.monotonic(), 0
    with selectors.DefaultSelector() as selector:
        for kiosk in kiosks:
            selector.register(kiosk.socket, selectors.EVENT_READ, kiosk)
        while selector.get_map():
            ready = selector.select(timeout)
            assert ready or not timeout, "a kiosk was left waiting"
            took, timeout = timeout and time.monotonic() - began, 60
            for kiosk in [key.data for key, _ in ready]:
                assert (received := kiosk.socket.recv(1 << 20)), "a kiosk was disconnected"
                *lines, rest[kiosk] = (rest[kiosk] + received).split(b"\n")
                heard[kiosk] += [(line.decode(), took) for line in lines if line[:4] not in (b"LEG ", b"STOP")]
                if is_done([line for line, _ in heard[kiosk]]):
                    selector.unregister(kiosk.socket)
    return heard.values()


def closure_overtakes_requests(requests):
    """The kiosks ask for directions while they're in line to search again."""
    with serving(f"waiting {requests}", memory="20G", flags=["--quiet-seconds", "60"]):
        staff, kiosks = sign_in(), open_sessions(500, total=4990)
        if "MORE" in requests:
            for kiosk in kiosks:
                kiosk.ask_list("FIND 1")
        assert staff.ask(f"COMMIT wait={LINKS.entry}:10") == "OK version=1"
        time.sleep(0.5)
        for i, kiosk in enumerate(kiosks):
            kiosk.send(requests[i % len(requests)])
        time.sleep(0.5)
        assert staff.ask(f"COMMIT wait={LINKS.entry}:20") == "OK version=2"
        time.sleep(0.5)
        with at_once(f"a closure overtakes {requests}"):
            assert staff.ask(f"COMMIT close={LINKS.entry}") == "OK version=3"
            everything = hear(kiosks, lambda lines: len(lines) >= 2)

        overtaken = 0
        for (first, took), (second, _) in everything:
            if first.startswith("OK "):
                assert (took, second) == (0, "STALE version=3"), (first, took, second)
            else:
                assert (first, second) == ("STALE version=3", "ERR stale"), (first, second)
                overtaken += 1
        assert overtaken > 0


def nothing_waits_behind_a_refresh():
    """Each kiosk sends its next requests without waiting, so a reply could be held back for them."""
    with serving("pipelined", memory="20G"):
        staff, kiosks = sign_in(), open_sessions(200, total=4990)
        for kiosk in kiosks:
            kiosk.send("ROUTE\nREFRESH\nREFRESH")
        time.sleep(0.5)
        assert staff.ask(f"COMMIT close={LINKS.entry}") == "OK version=1"
        for (route, took), *later in hear(kiosks, lambda lines: len(lines) >= 4):
            if route == "STALE version=1":  # The server hadn't got to this kiosk yet.
                assert took < 1 and later[0][0] == "ERR stale", (took, later)
                continue
            assert route.startswith("OK 499 ") and took == 0, (route, took)
            times = {line.split(" total=")[0]: took for line, took in later}
            assert times["STALE version=1"] - times.get("OK version=0", 0) < 1, later


def reports_do_not_starve_a_request():
    """They come faster than the map can be searched even once, and none of them marks a session."""
    with serving("reports", memory="20G", flags=["--quiet-seconds", "60"]):
        staff, kiosks = sign_in(), open_sessions(20, total=4990)
        assert staff.ask(f"COMMIT wait={LINKS.entry}:1") == "OK version=1"
        with ThreadPoolExecutor() as pool:
            routes, seconds = pool.submit(lambda: [kiosk.ask_list("ROUTE") for kiosk in kiosks]), 1
            while not routes.done():
                seconds += 1
                assert staff.ask(f"COMMIT wait={LINKS.entry}:{seconds % 60}").startswith("OK ") and seconds < 5_000
                time.sleep(0.005)
        assert all(4990 <= int(head[2].removeprefix("total=")) < 5050 for head, _ in routes.result())


def wait_falls_where_nobody_can_go(flags):
    with serving(f"dead end {flags}", memory="20G", flags=flags):
        staff = sign_in()
        assert staff.ask(f"COMMIT wait={LINKS.far}:300") == "OK version=1"
        kiosks = open_sessions(500, total=4990)
        assert staff.ask(f"COMMIT close={LINKS.near}") == "OK version=2"
        assert staff.ask(f"COMMIT wait={LINKS.far}:290") == "OK version=3"
        time.sleep(0.1)
        with at_once(f"a closure follows a wait that falls in a dead end, with {flags}"):
            assert staff.ask("COMMIT close=s5000") == "OK version=4"
            assert all(kiosk.line() == "STALE version=4" for kiosk in kiosks)


closure_overtakes_requests(["ROUTE"])
closure_overtakes_requests(["FIND 50", "MORE", "ROUTE s5000"])
nothing_waits_behind_a_refresh()
reports_do_not_starve_a_request()
wait_falls_where_nobody_can_go(["--quiet-seconds", "60"])
wait_falls_where_nobody_can_go([])
