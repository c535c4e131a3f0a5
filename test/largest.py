#!/usr/bin/env python3
"""Runs the built server on the largest maps, pages and batches, with many kiosks at once."""
import socket
import threading
import time
from collections import deque
from contextlib import contextmanager, suppress

from harness import (
    MAX_LINKS, MAX_SHOPS, OPEN, PORT, TOKEN, corridor, fill_slots, grid, ids_of, open_sessions,
    report_waits, serving, serving_staff, sign_in, start, timed, write_busy_airport,
    write_grid_with_entry, write_map,
)


def check_route(kiosk, shop, total):
    head, legs = kiosk.ask_list(f"ROUTE {shop}")
    assert head[2] == f"total={total}" and sum(int(leg[1]) for leg in legs) == total, head


def a_batch_reaches_500_kiosks():
    write_busy_airport()
    with serving("busy") as server:
        with timed("500 kiosks open sessions on 4,900 links"):
            kiosks = open_sessions(500, total=980)
        with timed("a batch reaches them all"):
            assert sign_in().ask("COMMIT close=l0 close=s7") == "OK version=1"
            assert all(kiosk.line() == "STALE version=1" for kiosk in kiosks)
        server.terminate()
        assert server.wait(20) == 0
        assert all(kiosk.line() == "BYE shutdown" for kiosk in kiosks)


def full_house():
    """With few files to open, the server has few slots. Those who have one keep it."""
    write_map(2, [(0, 1)], shop_count=1)
    with serving("full", max_files=128):
        staff, kiosks = sign_in(), fill_slots(fewer_than=128)
        assert staff.ask("COMMIT close=l0") == "OK version=1"
        assert all(kiosk.line() == "STALE version=1" for kiosk in kiosks)


def staff_come_to_a_full_house():
    write_map(2, [(0, 1)], shop_count=1)
    with serving_staff("staff", max_files=128) as (server, staff_port):
        kiosks = fill_slots(fewer_than=128)
        staff = [sign_in(staff_port) for _ in range(8)]
        assert staff[7].ask("COMMIT close=l0") == "OK version=1"
        assert all(kiosk.line() == "STALE version=1" for kiosk in kiosks)
        server.terminate()
        assert server.wait(20) == 0
        assert all(client.line() == "BYE shutdown" for client in kiosks + staff)


@contextmanager
def crowd(greeting, count):
    """Clients keep coming to the kiosks' address and sending this. The first `count` never leave."""
    def arrive():
        client = socket.create_connection(("127.0.0.1", PORT), timeout=120)
        with suppress(ConnectionError):  # In a flood, those who are turned away may be reset.
            client.sendall(greeting.encode())
        return client

    def keep_coming():
        while not is_over.wait(0.002):
            with suppress(ConnectionError):
                latecomers.append(arrive())

    first, latecomers, is_over = [arrive() for _ in range(count)], deque(maxlen=300), threading.Event()
    thread = threading.Thread(target=keep_coming)
    thread.start()
    try:
        yield
    finally:
        is_over.set()
        thread.join()
        for client in [*first, *latecomers]:
            client.close()


def no_crowd_keeps_staff_out():
    """Whatever runs short, and whatever the clients at the kiosks' address are doing."""
    shortages = {
        "64 files": (2, {"max_files": 64}),
        "128 files": (2, {"max_files": 128}),
        "256 files": (2, {"max_files": 256}),
        "memory": (100, {"memory": "128M"}),
    }
    greetings = {
        "are silent": "",
        "stop in the middle of a line": "OPEN kio",
        "open sessions": f"{OPEN}\n",
        "search and never read": f"{OPEN}\n" + "REFRESH\nROUTE\n" * 200,
        "sign in": f"STAFF {TOKEN}\n",
    }
    for shortage, (side, limit) in shortages.items():
        write_map(side * side, grid(side), shop_count=side)
        for what, greeting in greetings.items():
            with serving_staff(f"{shortage} {what}", **limit) as (_, staff_port), crowd(greeting, 300):
                with timed(f"8 staff commit, short of {shortage}, while others {what}"):
                    began = time.monotonic()
                    staff = [sign_in(staff_port) for _ in range(8)]
                    assert time.monotonic() - began < 10
                    for version, member in enumerate(staff, 1):
                        assert member.ask("COMMIT close=s0") == f"OK version={version}"


def largest_grid():
    write_map(250 * 250, grid(250))
    with serving("grid"):
        with timed("50 kiosks open sessions on 124,500 links"):
            kiosks = open_sessions(50, total=4980)
        with timed("one pages through 10,000 shops"):
            head, stops = kiosks[0].ask_list("FIND 50")
            while head[2] == "more":
                head, page = kiosks[0].ask_list("MORE")
                stops += page
        assert [stop[1] for stop in stops] == sorted(f"s{i}" for i in range(MAX_SHOPS))
        check_route(kiosks[0], "s5000", total=5040)

        staff = sign_in()
        with timed("staff close every link, in the longest batches"):
            for version, first in enumerate(range(0, 124_500, 9_300), 1):
                batch = " ".join(f"close=l{i}" for i in range(first, min(first + 9_300, 124_500)))
                assert staff.ask(f"COMMIT {batch}") == f"OK version={version}"
        assert all(kiosk.line().startswith("STALE ") for kiosk in kiosks)
        with timed("the kiosks refresh"):
            assert all(kiosk.ask("REFRESH") == "OK version=14 total=none" for kiosk in kiosks)

    # The server was killed.
    with serving("grid"):
        assert len(sign_in().ask_list("CLOSURES")[1]) == 124_500


def shutdown_during_searches():
    """The kiosks ask for far more searches than the shutdown has time for."""
    write_map(250 * 250, grid(250))
    with serving("shutdown") as server:
        kiosks = open_sessions(8, total=4980)
        for kiosk in kiosks:
            kiosk.send("\n".join(["REFRESH"] * 1000))
        assert sign_in().ask("CLOSURES") == "OK 0 version=0"
        server.terminate()
        for kiosk in kiosks:
            *replies, goodbye = kiosk.file.read().splitlines()
            assert len(replies) < 1000 and all(" total=4980 " in reply for reply in replies)
            assert goodbye == "BYE shutdown", goodbye
        assert server.wait(20) == 0

    # A session that's still busy at the listener's deadline is sometimes killed, with no goodbye.
    assert "the time for shutting down ran out" not in open("server.log").read()


def longest_corridor():
    write_map(MAX_LINKS + 1, corridor(MAX_LINKS))
    with serving("corridor"):
        [kiosk] = open_sessions(1, total=10 * MAX_LINKS)
        with timed("a page of 50 routes with 125,000 legs each"):
            assert len(kiosk.ask_list("FIND 50")[1]) == 50
        check_route(kiosk, "s5000", total=10 * MAX_LINKS + 60)


def queues_at_a_busy_airport():
    links = write_grid_with_entry(50, shop_count=500, has_twin=True)
    with serving("queues"):
        staff = sign_in()
        assert staff.ask(f"COMMIT wait={links.entry}:100 wait={links.twin}:100") == "OK version=1"
        kiosks = open_sessions(500, total=1090)
        with timed("500 kiosks pass over a raised wait, and hear of a lowered one"):
            assert staff.ask(f"COMMIT wait={links.twin}:200") == "OK version=2"
            assert staff.ask(f"COMMIT wait={links.twin}:0") == "OK version=3"
            assert all(kiosk.line() == "STALE version=3" for kiosk in kiosks)


def longest_waits_everywhere():
    """The total is far more than 32 bits hold."""
    write_map(MAX_LINKS + 1, corridor(MAX_LINKS))
    ids = ids_of(MAX_LINKS)
    direct = 86_410 * MAX_LINKS
    with serving("waits"):
        with timed("staff report a wait at every link and shop"):
            report_waits(sign_in(), ids, 86_400)

    # The server was killed.
    with serving("waits"):
        staff = sign_in()
        assert [wait[1] for wait in staff.ask_list("WAITS")[1]] == sorted(ids)
        with timed("8 kiosks open sessions with 135,000 waits"):
            kiosks = open_sessions(8, total=direct)
        with timed("a page of 50 routes with 125,000 waits each"):
            stops = kiosks[0].ask_list("FIND 50")[1]
        assert [stop[3:5] for stop in stops] == [["added=0", f"total={direct + 86_460}"]] * 50
        check_route(kiosks[0], "s5000", total=direct + 86_460)
        assert staff.ask("COMMIT wait=l124999:0") == "OK version=21"
        assert all(kiosk.line() == "STALE version=21" for kiosk in kiosks)


def small_changes_on_the_largest_grid():
    """Each report at the entry has every session search again."""
    links = write_grid_with_entry(250)
    with serving("quiet", flags=["--quiet-seconds", "600"]) as server:
        staff, kiosks = sign_in(), open_sessions(50, total=4990)
        head, stops = kiosks[0].ask_list("FIND 50")
        with timed("50 kiosks catch up with a small change on 124,501 links"):
            assert staff.ask(f"COMMIT wait={links.entry}:600") == "OK version=1"
            for kiosk in kiosks:
                check_route(kiosk, "s5000", total=5650)
        with timed("one pages through 10,000 shops, with a report after every 20 pages"):
            while head[2] == "more":
                if len(stops) == 1000:
                    for kiosk in kiosks[1:]:
                        assert kiosk.ask("END") == "OK"
                if len(stops) % 1000 == 0:
                    assert staff.ask(f"COMMIT wait={links.entry}:{len(stops) // 100}").startswith("OK ")
                head, page = kiosks[0].ask_list("MORE")
                stops += page
        assert [stop[1] for stop in stops] == sorted(f"s{i}" for i in range(MAX_SHOPS))

        # The closure comes while they're all searching, and mustn't wait for them to finish.
        began = time.monotonic()
        kiosks = open_sessions(100, total=5080)
        searching = time.monotonic() - began
        assert staff.ask(f"COMMIT wait={links.entry}:1") == "OK version=11"
        time.sleep(searching / 20)
        with timed("a closure reaches 100 kiosks that are catching up"):
            began = time.monotonic()
            assert staff.ask("COMMIT close=s5000") == "OK version=12"
            assert all(kiosk.line() == "STALE version=12" for kiosk in kiosks)
            assert time.monotonic() - began < searching / 2

        for kiosk in kiosks:
            kiosk.send("REFRESH")
        assert all(" total=4991 " in kiosk.line() for kiosk in kiosks)
        assert staff.ask(f"COMMIT wait={links.entry}:2") == "OK version=13"
        server.terminate()
        assert all(kiosk.line() == "BYE shutdown" for kiosk in kiosks)
        assert server.wait(20) == 0


def maps_that_are_too_large():
    write_map(2, [(0, 1)] * (MAX_LINKS + 1))
    assert start("unused").wait(60) == 2
    write_map(2, [(0, 1)], shop_count=MAX_SHOPS + 1)
    assert start("unused").wait(60) == 2


a_batch_reaches_500_kiosks()
full_house()
staff_come_to_a_full_house()
no_crowd_keeps_staff_out()
largest_grid()
shutdown_during_searches()
longest_corridor()
queues_at_a_busy_airport()
longest_waits_everywhere()
small_changes_on_the_largest_grid()
maps_that_are_too_large()
