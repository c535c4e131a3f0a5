#!/usr/bin/env python3
"""Fills the built server's memory with sessions, and checks that a closure is still saved and told."""
import resource
import time

from harness import OPEN, Client, grid, report_waits, serving_staff, sign_in, timed, write_map

_, most_files = resource.getrlimit(resource.RLIMIT_NOFILE)
resource.setrlimit(resource.RLIMIT_NOFILE, (most_files, most_files))


def fill_with_sessions():
    """Kiosks come one at a time and stay, until one is turned away."""
    kiosks = []
    while (reply := (kiosk := Client()).ask(OPEN)).startswith("OK "):
        kiosks.append(kiosk)
    assert reply == "BYE full" and kiosks, (reply, len(kiosks))
    print(f"full after {len(kiosks)} sessions", flush=True)
    return kiosks


def check_closure(staff_port, kiosks, version):
    """s0 is at the kiosk's place, so it's a stop of every session."""
    staff, began = sign_in(staff_port), time.monotonic()
    reply = staff.ask("COMMIT close=s0")
    assert reply == f"OK version={version}", reply
    news = {kiosk.line() for kiosk in kiosks}
    assert news == {f"STALE version={version}"}, news
    assert (took := time.monotonic() - began) < 1, took


def busy_airport():
    """Returns the ids of its links and shops."""
    write_map(50 * 50, grid(50), shop_count=500)
    return [f"l{i}" for i in range(4_900)] + [f"s{i}" for i in range(500)]


def waits_then_kiosks(wait_count, memory):
    ids = busy_airport()
    with serving_staff(f"{wait_count} waits", memory=memory) as (_, staff_port):
        report_waits(sign_in(staff_port), ids[:wait_count], 20)
        check_closure(staff_port, fill_with_sessions(), version=2)


def kiosks_then_waits():
    ids = busy_airport()
    with serving_staff("kiosks first", memory="256M") as (_, staff_port):
        kiosks = fill_with_sessions()
        report_waits(sign_in(staff_port), ids, 20)
        assert all(kiosk.line() == "STALE version=1" for kiosk in kiosks)
        for kiosk in kiosks:
            kiosk.send("REFRESH")
        assert all(kiosk.line().startswith("OK version=1 ") for kiosk in kiosks)
        check_closure(staff_port, kiosks, version=2)


with timed("3,000 waits, and then kiosks, in 1 GB"):
    waits_then_kiosks(3_000, "1G")
with timed("5,400 waits, and then kiosks, in 256 MB"):
    waits_then_kiosks(5_400, "256M")
with timed("kiosks, and then 5,400 waits, in 256 MB"):
    kiosks_then_waits()
