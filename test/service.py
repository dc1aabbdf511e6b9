"""Starts and calls the built server, for the scripts beside this file.

They're given the program's path in PROGRAM, a free port in PORT and an empty database in
DATABASE_URL.
"""
import contextlib
import http.client
import json
import os
import socket
import subprocess
import time

PORT = int(os.environ["PORT"])
OPERATOR = "the-operators-token-for-scripts"


@contextlib.contextmanager
def running():
    """Runs the server until the block ends, and then kills it."""
    server = subprocess.Popen([os.environ["PROGRAM"]], env={**os.environ, "OPERATOR_TOKEN": OPERATOR})
    try:
        while not is_listening():
            assert server.poll() is None, "the server didn't start"
            time.sleep(0.05)
        yield server
    finally:
        server.kill()
        server.wait()


def is_listening():
    with socket.socket() as probe:
        return probe.connect_ex(("127.0.0.1", PORT)) == 0


def call(token, method, path, body=None, status=200):
    """Returns the reply's JSON, after checking its status."""
    headers = {"Content-Type": "application/json", "Authorization": f"Bearer {token}"}
    with contextlib.closing(http.client.HTTPConnection("127.0.0.1", PORT, timeout=60)) as connection:
        connection.request(method, path, None if body is None else json.dumps(body), headers)
        response = connection.getresponse()
        text = response.read()
    assert response.status == status, (method, path, response.status, text[:300])
    return json.loads(text) if text else None


def add_family(names, time_zone):
    """Returns the family, and a token for each of its siblings."""
    new = {"name": "Okafor", "time_zone": time_zone, "siblings": [{"name": name} for name in names]}
    family = call(OPERATOR, "POST", "/families", new, 201)
    paths = [f"/siblings/{sibling['id']}/token" for sibling in family["siblings"]]
    return family, [call(OPERATOR, "POST", path, status=201)["token"] for path in paths]
