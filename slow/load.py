#!/usr/bin/env python3
# Checks that the built server keeps up when all 2,000 machines are due to stop at once, so that each
# of their reports traces the fleet. It depends on the machine's speed, so the gate doesn't run it.
#
#     stet build && PROGRAM=$PWD/tmp/main PORT=8091 python3 slow/load.py
import os
import sys
import tempfile
import time
from concurrent.futures import ThreadPoolExecutor

sys.path.insert(0, os.path.join(os.path.dirname(__file__), "..", "test"))
from server import call, log_in, running

MACHINES = 2000

# For each shape of fleet, the machines that a machine calls on.
SHAPES = {
    "clusters of 100": lambda n: [peer for peer in range(n - n % 100, n - n % 100 + 100) if peer != n],
    "no connections": lambda n: [],
    "32 needs each": lambda n: [],
    "one chain": lambda n: [n + 1] if n + 1 < MACHINES else [],
    "8 shared databases": lambda n: [n % 8] if n >= 8 else [],
    "20 layers of 100": lambda n: range(n - n % 100 + 100, min(n - n % 100 + 200, MACHINES)),
    "one web, with 100 helpers each": lambda n: [(n + 19 * i) % MACHINES for i in range(1, 101)],
}

# The same for its declared needs.
NEEDS = {"32 needs each": lambda n: [(n + 19 * i) % MACHINES for i in range(1, 33)]}


def name(number):
    return f"analysis-worker-{number:04}"


def seconds_for_all_reports(helpers_of, needs_of):
    admin = log_in()
    users = [[] for _ in range(MACHINES)]
    for user in range(MACHINES):
        for helper in helpers_of(user):
            users[helper].append(name(user))

    def register(number):
        machine = {"name": name(number), "project": "churn", "hourly_cost": 1}
        return call(admin, "POST", "/machines", machine, 201)["agent_key"]

    def set_needs(number):
        needs = [name(helper) for helper in needs_of(number)]
        call(admin, "PUT", f"/machines/{name(number)}/needs", {"machines": needs})

    def report(number):
        return call(keys[number], "POST", "/agent/report", {
            "human_activity": False,
            "calculating": False,
            "unsaved_work": "r1",
            "connections": [name(helper) for helper in helpers_of(number)],
            "working_for": users[number],
        })

    with ThreadPoolExecutor(8) as pool:
        keys = list(pool.map(register, range(MACHINES)))
        list(pool.map(set_needs, filter(needs_of, range(MACHINES))))
        list(pool.map(report, range(MACHINES)))
        deadline = time.monotonic() + 60
        while len(call(admin, "GET", "/warnings")["machines"]) < MACHINES:
            assert time.monotonic() < deadline, "the fleet wasn't warned"
            time.sleep(1)

        time.sleep(1)
        began = time.monotonic()
        assert all("stop_after" in answer for answer in pool.map(report, range(0, MACHINES, 5)))
        return (time.monotonic() - began) * 5


too_slow = []
for shape, helpers_of in SHAPES.items():
    with tempfile.TemporaryDirectory() as folder, running(folder, IDLE_AFTER="5s", WARNING_TIME="1s"):
        seconds = seconds_for_all_reports(helpers_of, NEEDS.get(shape, lambda n: []))

    print(f"{shape}: a minute's reports take {seconds:.0f}s", flush=True)
    if seconds >= 60:
        too_slow.append(shape)

assert not too_slow, too_slow
