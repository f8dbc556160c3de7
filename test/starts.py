#!/usr/bin/env python3
# Asks the built server what to start when all 2,000 machines are asleep, with as many needs as it
# allows. PROGRAM is the server's path, and PORT a free port.
import http.client
import json
import os
import socket
import subprocess
import time
from concurrent.futures import ThreadPoolExecutor

PORT = int(os.environ["PORT"])
NAMES = [f"m{number:04}" for number in range(2000)]
SETTINGS = {
    "ADMIN_EMAIL": "admin@example.com",
    "ADMIN_PASSWORD": "a long password",
    "SMTP": "log",
    "MAIL_FROM": "sweeper@example.com",
}

# For each shape of fleet, what a machine needs, the one to wake, and those that can start at once.
SHAPES = {
    "the next 32": (lambda n: NAMES[n + 1:n + 33], "m0000", ["m1999"]),
    "the last 32": (lambda n: NAMES[max(n - 32, 0):n], "m1999", ["m0000"]),
    "one cycle": (lambda n: (NAMES + NAMES)[n + 1:n + 33], "m0000", NAMES),
}


def start():
    """Starts the server, and waits until it's listening."""
    env = {**os.environ, **SETTINGS}
    with open("server.log", "a") as log:
        server = subprocess.Popen([os.environ["PROGRAM"]], env=env, stdout=log, stderr=log)
    while server.poll() is None:
        try:
            socket.create_connection(("127.0.0.1", PORT)).close()
            return server
        except ConnectionRefusedError:
            time.sleep(0.05)
    raise AssertionError("the server didn't start")


def call(token, method, path, body=None, status=200):
    headers = {"Content-Type": "application/json"}
    if token:
        headers["Authorization"] = f"Bearer {token}"
    connection = http.client.HTTPConnection("127.0.0.1", PORT, timeout=60)
    connection.request(method, path, None if body is None else json.dumps(body), headers)
    response = connection.getresponse()
    text = response.read()
    connection.close()
    assert response.status == status, (method, path, response.status, text)
    return json.loads(text) if text else None


def register_asleep(name):
    call(admin, "POST", "/machines", {"name": name, "project": "churn", "hourly_cost": 1}, 201)
    call(admin, "POST", f"/machines/{name}/stopped", status=204)


def set_needs(name, needs):
    assert call(admin, "PUT", f"/machines/{name}/needs", {"machines": needs})["needs"] == sorted(needs)


server = start()
try:
    login = {"name": SETTINGS["ADMIN_EMAIL"], "password": SETTINGS["ADMIN_PASSWORD"]}
    admin = call(None, "POST", "/login", login)["token"]
    with ThreadPoolExecutor(8) as pool:
        list(pool.map(register_asleep, NAMES))
        for shape, (needs_of, woken, first) in SHAPES.items():
            list(pool.map(set_needs, NAMES, map(needs_of, range(len(NAMES)))))
            began = time.monotonic()
            call(admin, "POST", f"/machines/{woken}/wake")
            starts = call(admin, "GET", "/starts")
            seconds = time.monotonic() - began
            print(f"{shape}: {seconds:.2f}s", flush=True)
            assert starts == {"start_now": first, "later": sorted(set(NAMES) - set(first))}, shape
            assert seconds < 2, shape

            call(admin, "DELETE", f"/machines/{woken}/wake", status=204)
            assert call(admin, "GET", "/starts") == {"start_now": [], "later": []}
finally:
    server.kill()
