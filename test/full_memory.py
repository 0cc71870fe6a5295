#!/usr/bin/env python3
"""Fills the built server's memory, which a scene can't do, and then puts mistaken starts right.

It runs in an empty folder, with the program's path in PROGRAM and a free port in PORT.
"""
import http.client
import json
import os
import subprocess
from datetime import datetime, timedelta, timezone

PASSWORD = "a long password"
CLASS_SIZES = [2, 30, 100, 500]


def call(method, path, body=None, statuses=(200, 201, 204)):
    connection = http.client.HTTPConnection("127.0.0.1", int(os.environ["PORT"]), timeout=60)
    headers = {"content-type": "application/json"}
    if token:
        headers["authorization"] = f"Bearer {token}"
    connection.request(method, path, None if body is None else json.dumps(body), headers)
    reply = connection.getresponse()
    text = reply.read()
    connection.close()
    assert reply.status in statuses, (method, path, reply.status, text[:300])
    return json.loads(text) if text else None


def after(seconds):
    return (datetime.now(timezone.utc) + timedelta(seconds=seconds)).isoformat()


def plan(path, days, pupils):
    call("PUT", path, {"title": "A test", "start": after(days * 86400), "minutes": 60, "pupils": pupils})


def fill_memory():
    """Sends messages, and withdraws them so that they bring no notices, until there's no room."""
    for recipients in [classes[-1], classes[0]]:
        form = {"text": "x" * 2000, "deadline": after(3600), "pupils": recipients}
        while "id" in (reply := call("POST", "/messages", form, (201, 507))):
            call("POST", f"/messages/{reply['id']}/withdrawal", statuses=(204, 507))


# Long room ids and short ones for the rest make a trace largest beside the seat that it replaces.
rooms = [f"/rooms/room-{size:035}" for size in CLASS_SIZES]
classes = [[f"{at}{n}" for n in range(size)] for at, size in zip("abcd", CLASS_SIZES)]
settings = dict(
    os.environ, PRINCIPAL_NAME="principal", PRINCIPAL_PASSWORD=PASSWORD, STET_MEMORY="200000000"
)
token = None
with open("server.log", "w") as log:
    server = subprocess.Popen([os.environ["PROGRAM"]], env=settings, stdout=subprocess.PIPE, stderr=log)
try:
    assert server.stdout.readline(), "the server didn't start"
    token = call("POST", "/login", {"name": "principal", "password": PASSWORD})["token"]

    # The store lets more of a principal's changes through than the office's.
    call("POST", "/staff", {"name": "olive", "password": PASSWORD, "role": "office"})
    token = call("POST", "/login", {"name": "olive", "password": PASSWORD})["token"]
    for room, pupils in zip(rooms, classes):
        call("PUT", room, {"name": "A room", "proctors": []})
        for pupil in pupils:
            call("PUT", f"/pupils/{pupil}", {"name": "A pupil"})
        plan(f"{room}/sections/m", 1, pupils)
        plan(f"{room}/sections/f", 5, pupils)
        call("POST", f"{room}/sections/f/start", {})
        call("POST", f"{room}/sections/f/finish", {"who": "everyone"})

    for room, pupils in zip(rooms, classes):
        fill_memory()
        call("DELETE", f"{room}/sections/f")
        assert [it["status"] for it in call("GET", room)["sections"]] == ["skipped"]
        fill_memory()
        plan(f"{room}/sections/m", 1, pupils)
        assert [it["status"] for it in call("GET", room)["sections"]] == ["planned"]
finally:
    server.kill()
