#!/usr/bin/env python3
# Asks the built server what to start when all 2,000 machines are asleep, with as many needs as it
# allows. PROGRAM is the server's path, and PORT a free port.
import time
from concurrent.futures import ThreadPoolExecutor

from server import call, log_in, running

NAMES = [f"m{number:04}" for number in range(2000)]

# For each shape of fleet, what a machine needs, the one to wake, and those that can start at once.
SHAPES = {
    "the next 32": (lambda n: NAMES[n + 1:n + 33], "m0000", ["m1999"]),
    "the last 32": (lambda n: NAMES[max(n - 32, 0):n], "m1999", ["m0000"]),
    "one cycle": (lambda n: (NAMES + NAMES)[n + 1:n + 33], "m0000", NAMES),
}


def register_asleep(name):
    call(admin, "POST", "/machines", {"name": name, "project": "churn", "hourly_cost": 1}, 201)
    call(admin, "POST", f"/machines/{name}/stopped", status=204)


def set_needs(name, needs):
    assert call(admin, "PUT", f"/machines/{name}/needs", {"machines": needs})["needs"] == sorted(needs)


with running():
    admin = log_in()
    with ThreadPoolExecutor(8) as pool:
        list(pool.map(register_asleep, NAMES))
        for shape, (needs_of, woken, first) in SHAPES.items():
            list(pool.map(set_needs, NAMES, map(needs_of, range(len(NAMES)))))
            began = time.monotonic()
            call(admin, "POST", f"/machines/{woken}/wake")
            starts = call(admin, "GET", "/starts")
            seconds = time.monotonic() - began
            print(f"{shape}: {seconds:.2f}s", flush=True)
            assert starts == {"start_now": first, "later": sorted(set(NAMES) - set(first))}, shape
            assert seconds < 2, shape

            call(admin, "DELETE", f"/machines/{woken}/wake", status=204)
            assert call(admin, "GET", "/starts") == {"start_now": [], "later": []}
