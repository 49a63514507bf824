"""Starts the built server for the scripts in this folder, and sends it requests."""
import contextlib
import json
import os
import subprocess
import time
import urllib.error
import urllib.request

ADMIN = "an-admin-token-for-this-script"
FIRST_PORT = int(os.environ["PORT"])


def send(method, path, body=None, server=0):
    """Returns the reply's status, and its JSON or else None."""
    request = urllib.request.Request(
        f"http://127.0.0.1:{FIRST_PORT + server}{path}",
        data=None if body is None else json.dumps(body, separators=(",", ":")).encode(),
        method=method,
        headers={"authorization": f"Bearer {ADMIN}", "content-type": "application/json"},
    )
    try:
        with urllib.request.urlopen(request, timeout=60) as reply:
            return reply.status, json.loads(reply.read() or "null")
    except urllib.error.HTTPError as error:
        return error.code, json.loads(error.read() or "null")


def wait_until_up(server):
    for _ in range(300):
        try:
            status, reply = send("GET", "/me", server=server)
        except OSError:
            time.sleep(0.1)
            continue
        assert status == 200, reply
        return
    raise AssertionError("the server didn't start")


@contextlib.contextmanager
def running(count, **settings):
    """Runs that many copies on one database. They're numbered from 0."""
    servers = []
    try:
        for port in range(FIRST_PORT, FIRST_PORT + count):
            with open(f"{port}.log", "w") as log:
                env = {**os.environ, **settings, "PORT": str(port), "ADMIN_TOKEN": ADMIN}
                servers.append(subprocess.Popen([os.environ["PROGRAM"]], env=env, stderr=log))
        for server in range(count):
            wait_until_up(server)
        yield
    finally:
        for server in servers:
            server.terminate()
        for server in servers:
            server.wait()
