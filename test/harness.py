"""What the scripts here share: maps, the built server and its clients.

The test runner sets PROGRAM and PORT, and starts each script in an empty folder.
"""
import json
import os
import resource
import socket
import subprocess
import time
from contextlib import contextmanager
from types import SimpleNamespace

PORT = int(os.environ["PORT"])
TOKEN = "0123456789abcdef0123456789abcdef"
OPEN = "OPEN kiosk gate 9999-01-01T00:00:00Z step-free"
MAX_LINKS, MAX_SHOPS = 125_000, 10_000


def write_map(place_count, pairs, shop_count=MAX_SHOPS):
    """The kiosk is at the first place, and the gate at the last. Every link takes 10 seconds."""
    terminal = {
        "secure_areas": ["air"],
        "places": [{"id": f"p{i}", "name": f"Place {i}", "area": "air"} for i in range(place_count)],
        "links": [
            {"id": f"l{i}", "kind": "corridor", "from": f"p{a}", "to": f"p{b}", "seconds": 10}
            for i, (a, b) in enumerate(pairs)
        ],
        "kiosks": [{"id": "kiosk", "at": "p0"}],
        "gates": [{"id": "gate", "at": f"p{place_count - 1}"}],
        "shops": [
            {"id": f"s{i}", "name": "Shop", "category": "food", "visit_seconds": 60,
             "at": f"p{i * place_count // shop_count}"}
            for i in range(shop_count)
        ],
    }
    with open("map.json", "w") as file:
        json.dump(terminal, file)


def grid(side):
    across = [(i, i + 1) for i in range(side * side) if (i + 1) % side]
    return across + [(i, i + side) for i in range(side * side - side)]


def corridor(length):
    return [(i, i + 1) for i in range(length)]


def ids_of(link_count, shop_count=MAX_SHOPS):
    return [f"l{i}" for i in range(link_count)] + [f"s{i}" for i in range(shop_count)]


def write_busy_airport():
    """A grid of 4,900 links, with 500 shops. Returns the ids of them all."""
    pairs = grid(50)
    write_map(50 * 50, pairs, shop_count=500)
    return ids_of(len(pairs), 500)


def write_grid_with_entry(side, shop_count=MAX_SHOPS, has_dead_end=False, has_twin=False):
    """The kiosk reaches a grid's corner by one corridor, which every route takes.

    Returns the ids of the links outside the grid. `entry` is that corridor. `near` and then `far` lead
    from the kiosk to a dead end. `twin` runs beside the grid's first link, so no route takes it.
    """
    corner = 3 if has_dead_end else 1
    inside, outside = [(a + corner, b + corner) for a, b in grid(side)], {"entry": (0, corner)}
    if has_dead_end:
        outside |= {"near": (0, 1), "far": (1, 2)}
    if has_twin:
        outside["twin"] = inside[0]
    write_map(side * side + corner, inside + list(outside.values()), shop_count)
    return SimpleNamespace(**{name: f"l{i}" for i, name in enumerate(outside, len(inside))})


def start(data, max_files=None, memory=None, flags=()):
    command = [os.environ["PROGRAM"], "--listen", f"127.0.0.1:{PORT}", "--map", "map.json", "--data", data, *flags]
    environment = {**os.environ, "STAFF_TOKENS": f"ann:{TOKEN}", **({"STET_MEMORY": memory} if memory else {})}
    limit = max_files and (lambda: resource.setrlimit(resource.RLIMIT_NOFILE, (max_files, max_files)))
    with open("server.log", "a") as log:
        return subprocess.Popen(command, env=environment, stdout=subprocess.PIPE, stderr=log, preexec_fn=limit)


@contextmanager
def serving(data, **settings):
    server = start(data, **settings)
    try:
        assert server.stdout.readline().startswith(b"listening"), open("server.log").read()
        yield server
    finally:
        server.kill()
        server.wait()


@contextmanager
def serving_staff(data, flags=(), **settings):
    """Gives the server, and the port that it picked for the staff address."""
    with serving(data, flags=["--staff-listen", "127.0.0.1:0", *flags], **settings) as server:
        words, _, port = server.stdout.readline().rpartition(b":")
        assert words == b"staff listening on 127.0.0.1", words
        yield server, int(port)


@contextmanager
def timed(what):
    began = time.monotonic()
    yield
    print(f"{what}: {time.monotonic() - began:.2f} s", flush=True)


class Client:
    def __init__(self, port=PORT):
        self.socket = socket.create_connection(("127.0.0.1", port), timeout=120)
        self.file = self.socket.makefile()

    def send(self, request):
        self.socket.sendall(f"{request}\n".encode())

    def line(self):
        return self.file.readline().rstrip("\n")

    def ask(self, request):
        self.send(request)
        return self.line()

    def ask_list(self, request):
        head = self.ask(request).split()
        assert head[0] == "OK", head
        return head, [self.line().split() for _ in range(int(head[1]))]


def sign_in(port=PORT):
    staff = Client(port)
    assert staff.ask(f"STAFF {TOKEN}") == "OK"
    return staff


def open_sessions(count, total):
    kiosks = [Client() for _ in range(count)]
    for kiosk in kiosks:
        kiosk.send(OPEN)
    for kiosk in kiosks:
        reply = kiosk.line()
        assert f" total={total} " in reply, reply
    return kiosks


def fill_slots(fewer_than=None, after_each=lambda: None):
    """Kiosks come one at a time, open a session and stay, until one is turned away."""
    kiosks, began = [], time.monotonic()
    while (reply := (kiosk := Client()).ask(OPEN)).startswith("OK "):
        kiosks.append(kiosk)
        after_each()
        assert fewer_than is None or len(kiosks) < fewer_than
        assert time.monotonic() - began < 60, "sessions may be getting reset as fast as they come"
    assert reply == "BYE full" and kiosk.line() == "" and kiosks, (reply, len(kiosks))
    print(f"full after {len(kiosks)} sessions", flush=True)
    return kiosks


def report_waits(staff, ids, seconds):
    """In batches that are nearly as long as a line can be."""
    for first in range(0, len(ids), 6_800):
        batch = " ".join(f"wait={id}:{seconds}" for id in ids[first:first + 6_800])
        assert staff.ask(f"COMMIT {batch}").startswith("OK ")
