# What the scripts here and in slow/ share: running the built server, and calling it. PROGRAM is the
# server's path, and PORT a free port. This file has no #! line, so stet doesn't run it as a script.
import contextlib
import http.client
import json
import os
import socket
import subprocess
import time

PORT = int(os.environ["PORT"])
ADMIN = "admin@example.com"
PASSWORD = "a long password"
SETTINGS = {
    "ADMIN_EMAIL": ADMIN,
    "ADMIN_PASSWORD": PASSWORD,
    "SMTP": "log",
    "MAIL_FROM": "sweeper@example.com",
}


@contextlib.contextmanager
def running(folder=".", **settings):
    """Runs the server, with its data and its log in `folder`. The block starts once it's listening,
    and ends by killing it."""
    env = {**os.environ, **SETTINGS, **settings}
    with open(os.path.join(folder, "server.log"), "a") as log:
        server = subprocess.Popen([os.environ["PROGRAM"]], env=env, cwd=folder, stdout=log, stderr=log)
    try:
        while not is_listening():
            assert server.poll() is None, "the server didn't start"
            time.sleep(0.05)
        yield server
    finally:
        server.kill()
        server.wait()


def is_listening():
    try:
        socket.create_connection(("127.0.0.1", PORT)).close()
        return True
    except ConnectionRefusedError:
        return False


def call(token, method, path, body=None, status=200):
    """Returns the reply's JSON, and fails unless it has that status."""
    headers = {"Content-Type": "application/json"}
    if token:
        headers["Authorization"] = f"Bearer {token}"
    connection = http.client.HTTPConnection("127.0.0.1", PORT, timeout=60)
    connection.request(method, path, None if body is None else json.dumps(body), headers)
    response = connection.getresponse()
    text = response.read()
    connection.close()
    assert response.status == status, (method, path, response.status, text)
    return json.loads(text) if text else None


def log_in(address=ADMIN):
    """Returns the session's token."""
    return call(None, "POST", "/login", {"name": address, "password": PASSWORD})["token"]
