"""Starts and calls the built server, for the scripts beside this file.

They're given the program's path in PROGRAM, a free port in PORT and an empty database in
DATABASE_URL.
"""
import contextlib
import http.client
import json
import os
import shutil
import socket
import subprocess
import sys
import time

PORT = int(os.environ["PORT"])
OPERATOR = "the-operators-token-for-scripts"


@contextlib.contextmanager
def running():
    """Runs the server until the block ends, and then kills it."""
    server = subprocess.Popen([os.environ["PROGRAM"]], env={**os.environ, "OPERATOR_TOKEN": OPERATOR})
    try:
        while not is_listening():
            assert server.poll() is None, "the server didn't start"
            time.sleep(0.05)
        yield server
    finally:
        server.kill()
        server.wait()


def is_listening():
    with socket.socket() as probe:
        return probe.connect_ex(("127.0.0.1", PORT)) == 0


def send(token, method, path, body=None):
    """Returns the reply's status and its JSON."""
    headers = {"Content-Type": "application/json", "Authorization": f"Bearer {token}"}
    with contextlib.closing(http.client.HTTPConnection("127.0.0.1", PORT, timeout=60)) as connection:
        connection.request(method, path, None if body is None else json.dumps(body), headers)
        response = connection.getresponse()
        text = response.read()
    return response.status, json.loads(text) if text else None


def call(token, method, path, body=None, status=200):
    """Returns the reply's JSON, after checking its status."""
    got, reply = send(token, method, path, body)
    assert got == status, (method, path, got, str(reply)[:300])
    return reply


def timed(token, method, path, body=None, status=200):
    """Like `call`, and prints how long that took."""
    started = time.monotonic()
    reply = call(token, method, path, body, status)
    print(f"{time.monotonic() - started:5.2f} s  {method} {path}")
    return reply


def stretches(items):
    """Returns the body that accepts or declines the times of these gaps."""
    return {"times": [{"starts_at": item["starts_at"], "ends_at": item["ends_at"]} for item in items]}


def skip_without(*programs):
    for program in programs:
        if not shutil.which(program):
            with open(os.environ["SKIP_FILE"], "w") as reason:
                reason.write(f"it needs {program}")
            sys.exit()


def run_sql(statements):
    subprocess.run(["psql", os.environ["DATABASE_URL"], "-q", "-v", "ON_ERROR_STOP=1"], input=statements, text=True, check=True)


def add_family(names, time_zone):
    """Returns the family, and a token for each of its siblings."""
    new = {"name": "Okafor", "time_zone": time_zone, "siblings": [{"name": name} for name in names]}
    family = call(OPERATOR, "POST", "/families", new, 201)
    paths = [f"/siblings/{sibling['id']}/token" for sibling in family["siblings"]]
    return family, [call(OPERATOR, "POST", path, status=201)["token"] for path in paths]


def add_schedule(token, kind, start_time, end_time, first_day, last_day=None):
    days = {"first_day": str(first_day), "last_day": last_day and str(last_day)}
    call(token, "POST", "/schedules", {"kind": kind, "start_time": start_time, "end_time": end_time, **days}, 201)
