#!/usr/bin/env python3
"""Fills the built server's memory with sessions, and checks that a closure is still saved and told."""
import resource
import time

from harness import (
    MAX_SHOPS, corridor, fill_slots, grid, ids_of, report_waits, serving_staff, sign_in, timed,
    write_busy_airport, write_map,
)

_, most_files = resource.getrlimit(resource.RLIMIT_NOFILE)
resource.setrlimit(resource.RLIMIT_NOFILE, (most_files, most_files))


def check_closure(staff_port, kiosks, version):
    """s0 is at the kiosk's place, so it's a stop of every session."""
    staff, began = sign_in(staff_port), time.monotonic()
    reply = staff.ask("COMMIT close=s0")
    assert reply == f"OK version={version}", reply
    news = {kiosk.line() for kiosk in kiosks}
    assert news == {f"STALE version={version}"}, news
    assert (took := time.monotonic() - began) < 1, took


def waits_then_kiosks(wait_count, memory):
    ids = write_busy_airport()
    with serving_staff(f"{wait_count} waits", memory=memory) as (_, staff_port):
        report_waits(sign_in(staff_port), ids[:wait_count], 20)
        check_closure(staff_port, fill_slots(), version=2)


def kiosks_then_waits():
    ids = write_busy_airport()
    with serving_staff("kiosks first", memory="256M") as (_, staff_port):
        kiosks = fill_slots()
        report_waits(sign_in(staff_port), ids, 20)
        assert all(kiosk.line() == "STALE version=1" for kiosk in kiosks)
        for kiosk in kiosks:
            kiosk.send("REFRESH")
        assert all(kiosk.line().startswith("OK version=1 ") for kiosk in kiosks)
        check_closure(staff_port, kiosks, version=2)


def sessions_at_their_largest(name, place_count, pairs, shop_count, closed, memory, quiet):
    """Whatever staff have reported, and whenever, as many sessions as there are slots must fit.

    Everything has a wait, no two sessions open at the same version, and each is given a page and a
    route. With quiet seconds, each then searches a second time.
    """
    write_map(place_count, pairs, shop_count)
    ids = ids_of(len(pairs), shop_count)
    with serving_staff(name, memory=memory, flags=["--quiet-seconds", str(quiet)]) as (_, staff_port):
        staff = sign_in(staff_port)
        report_waits(staff, ids, 20)
        if closed:
            assert staff.ask("COMMIT " + " ".join(f"close=l{i}" for i in closed)).startswith("OK ")
        kiosks = fill_slots(after_each=lambda: report_waits(staff, ["s0"], 20))
        version = int(staff.ask(f"COMMIT wait=s0:{20 + quiet}").removeprefix("OK version="))
        for kiosk in kiosks:
            kiosk.ask_list("FIND 1")
            kiosk.ask_list(f"ROUTE s{shop_count - 1}")
        check_closure(staff_port, kiosks, version + 1)


def every_kiosk_sees_every_shop():
    """A session remembers the stops that it has shown, and the map has few links to make room."""
    write_map(2, [(0, 1)], MAX_SHOPS)
    with serving_staff("pages", memory="64M") as (_, staff_port):
        kiosks = fill_slots()
        for kiosk in kiosks:
            head, _ = kiosk.ask_list("FIND 50")
            while head[2] == "more":
                head, _ = kiosk.ask_list("MORE")
        check_closure(staff_port, kiosks, version=1)


SHAPES = {
    "a grid": (50 * 50, grid(50), 500, [], "128M"),
    "a corridor": (5_001, corridor(5_000), 500, [], "128M"),
    "a mall": (101, corridor(100), MAX_SHOPS, [], "128M"),
    "5,000 closed links": (2, [(0, 1)] * 5_001, 1, range(5_000), "128M"),
    "the largest grid": (250 * 250, grid(250), MAX_SHOPS, [], "256M"),
    "the longest corridor": (125_001, corridor(125_000), MAX_SHOPS, [], "256M"),
}

with timed("3,000 waits, and then kiosks, in 1 GB"):
    waits_then_kiosks(3_000, "1G")
with timed("5,400 waits, and then kiosks, in 256 MB"):
    waits_then_kiosks(5_400, "256M")
with timed("kiosks, and then 5,400 waits, in 256 MB"):
    kiosks_then_waits()
with timed("every kiosk pages through 10,000 shops, in 64 MB"):
    every_kiosk_sees_every_shop()
for shape, settings in SHAPES.items():
    for quiet in [0, 60]:
        with timed(name := f"the largest sessions on {shape}, with {quiet} quiet seconds"):
            sessions_at_their_largest(name, *settings, quiet)
