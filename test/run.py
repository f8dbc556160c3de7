#!/usr/bin/env python3
# Runs the built server with as many machines, connections and needs as it allows, kills it, and sees
# the fleet through its warnings and a handover to an order to stop. PROGRAM is the server's path, and
# PORT a free port.
import json
import time
from concurrent.futures import ThreadPoolExecutor

from server import PASSWORD, call, log_in, running

MACHINES = 2000
PEERS = 256
NEEDS = 32
SHARED = 1  # Every other machine needs this one.
REPORT_BYTES = 65536
QUICK_TIMES = {"IDLE_AFTER": "2s", "WARNING_TIME": "1s"}


def name(number):
    return str(number % MACHINES).rjust(63, "m")


def register(number):
    machine = {"name": name(number), "project": "p" * 200, "hourly_cost": 10000}
    return call(admin, "POST", "/machines", machine, 201)["agent_key"]


def report(number):
    """The machines form one great cycle, and only the first has unsaved work. Returns the instruction,
    and whether to hold writes off."""
    reply = call(keys[number], "POST", "/agent/report", {
        "human_activity": False,
        "calculating": False,
        "unsaved_work": "r" * 200 if number == 0 else None,
        "connections": [name(number + 1 + i) for i in range(PEERS)],
        "working_for": [name(number + 1 + i) for i in range(PEERS)],
    })
    return reply["instruction"], reply["hold_writes"]


def set_needs(number):
    needs = [name(number + 1 + i) for i in range(NEEDS)]
    if number != SHARED and name(SHARED) not in needs:
        needs[-1] = name(SHARED)
    call(admin, "PUT", f"/machines/{name(number)}/needs", {"machines": needs})


def hand_over(number, address, status=200):
    call(admin, "PUT", f"/machines/{name(number)}/owner", {"owner": address}, status)


def padded_report(host, size):
    """The first machine's report of one helper, after as many outside hosts as fit in `size` bytes."""
    body = {"human_activity": False, "calculating": False, "unsaved_work": None,
            "connections": [], "working_for": []}
    room = size - len(json.dumps({**body, "connections": ["", name(1)]}))
    count, left = divmod(room, len(json.dumps(host(0)) + ", "))
    return {**body, "connections": [host(i) for i in range(count)] + [":" * left, name(1)]}


def timed(label, action):
    began = time.monotonic()
    result = action()
    print(f"{label}: {time.monotonic() - began:.2f}s", flush=True)
    return result


def wait_until(condition):
    deadline = time.monotonic() + 120
    while not condition():
        assert time.monotonic() < deadline, "that took too long"
        time.sleep(0.5)


def statuses():
    return [machine["status"] for machine in call(admin, "GET", "/machines")["machines"]]


with running(**QUICK_TIMES):
    admin = log_in()
    with ThreadPoolExecutor(8) as pool:
        keys = timed("register", lambda: list(pool.map(register, range(MACHINES))))
        call(admin, "POST", "/machines", {"name": "extra", "project": "p", "hourly_cost": 1}, 409)

        for host in [lambda i: "", lambda i: f"H{i:04}", lambda i: "\udce9"]:
            call(keys[0], "POST", "/agent/report", padded_report(host, REPORT_BYTES + 1), 413)
            largest = padded_report(host, REPORT_BYTES)
            timed("largest report", lambda: call(keys[0], "POST", "/agent/report", largest))
            assert name(1) in call(admin, "GET", f"/machines/{name(0)}")["connections"]

        timed("needs", lambda: list(pool.map(set_needs, range(MACHINES))))

        # One pin keeps the whole cycle awake.
        call(admin, "PUT", f"/machines/{name(7)}/pin", {"hours": 1})
        told = timed("report", lambda: set(pool.map(report, range(MACHINES))))
        assert told == {("stay_awake", False)}, told

killed_at = time.monotonic()
with running(**QUICK_TIMES) as server:
    print(f"restart: {time.monotonic() - killed_at:.2f}s", flush=True)
    wait_until(lambda: statuses() == ["awake"] * MACHINES)
    shown = timed("show", lambda: call(admin, "GET", f"/machines/{name(1000)}"))
    assert name(7) in shown["kept_awake_by"] and len(shown["connections"]) == PEERS

    call(admin, "DELETE", f"/machines/{name(7)}/pin", status=204)
    timed("sweep", lambda: wait_until(lambda: statuses() == ["warned"] * MACHINES))
    assert len(timed("warnings", lambda: call(admin, "GET", "/warnings"))["machines"]) == MACHINES

    colleague = "bob@example.com"
    call(admin, "POST", "/people", {"name": colleague, "password": PASSWORD, "role": "scientist"}, 201)
    longest = "x" * (REPORT_BYTES - len(json.dumps({"owner": ""})))
    timed("longest address", lambda: hand_over(0, longest, 400))
    with ThreadPoolExecutor(8) as pool:
        timed("hand over", lambda: list(pool.map(hand_over, range(MACHINES), [colleague] * MACHINES)))
    bob = log_in(colleague)
    assert len(call(bob, "GET", "/warnings")["machines"]) == MACHINES
    assert call(admin, "GET", "/warnings")["machines"] == []

    time.sleep(1)  # The last of his warnings runs out.
    wait_until(lambda: report(0) == ("save_snapshot", True))
    assert report(1) == ("stay_awake", True)
    call(keys[0], "POST", "/agent/snapshot", {"revision": "r" * 200, "location": "l" * 2000}, 204)
    assert timed("stop", lambda: report(1)) == ("stop", False)
    call(keys[1], "POST", "/agent/stopped", status=204)
    wait_until(lambda: call(admin, "GET", "/savings")["total"] > 0)

    call(admin, "PUT", f"/machines/{name(7)}/pin", {"hours": 1})
    starts = timed("starts", lambda: call(admin, "GET", "/starts"))
    assert starts == {"start_now": [name(SHARED)], "later": []}, starts

    assert len(call(admin, "GET", f"/machines/{name(SHARED)}")["needed_by"]) == MACHINES - 1
    timed("remove", lambda: call(admin, "DELETE", f"/machines/{name(SHARED)}", status=204))
    register(SHARED)
    assert call(admin, "GET", f"/machines/{name(SHARED)}")["needed_by"] == []

    server.terminate()
    assert server.wait(60) == 0
