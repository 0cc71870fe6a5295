#!/usr/bin/env python3
"""Tries the built server on real sockets and files, with the largest school that it allows.

It runs in an empty folder, with the program's path in PROGRAM and a free port in PORT. An argument
sets the pupils in each section, from 25 (the most sections) to 500 (the largest).
"""
import http.client
import json
import os
import subprocess
import sys
import time
from concurrent.futures import ThreadPoolExecutor
from datetime import datetime, timedelta, timezone

PASSWORD = "a long password"
ROOMS, PUPILS, SECTIONS_PER_PUPIL = 500, 5000, 50
SEATS = int(sys.argv[1]) if len(sys.argv) > 1 else 500
BEGAN = datetime.now(timezone.utc)


def start():
    settings = dict(os.environ, PRINCIPAL_NAME="principal", PRINCIPAL_PASSWORD=PASSWORD)
    with open("server.log", "a") as log:
        server = subprocess.Popen(
            [os.environ["PROGRAM"]], env=settings, stdout=subprocess.PIPE, stderr=log
        )
    assert server.stdout.readline(), "the server didn't start"
    return server


def call(method, path, body=None, status=200):
    connection = http.client.HTTPConnection("127.0.0.1", int(os.environ["PORT"]), timeout=60)
    headers = {"content-type": "application/json"}
    if token:
        headers["authorization"] = f"Bearer {token}"
    connection.request(method, path, None if body is None else json.dumps(body), headers)
    reply = connection.getresponse()
    text = reply.read()
    connection.close()
    assert reply.status == status, (method, path, reply.status, text[:300])
    return json.loads(text) if text else None


def timed(method, path, body=None, status=200):
    began = time.monotonic()
    reply = call(method, path, body, status)
    print(f"{(time.monotonic() - began) * 1000:6.0f} ms  {method} {path}", flush=True)
    return reply


def put_all(requests, status):
    with ThreadPoolExecutor(8) as pool:
        list(pool.map(lambda request: call("PUT", *request, status), requests))


def after(minutes):
    return (BEGAN + timedelta(minutes=minutes)).isoformat()


def soon():
    return (datetime.now(timezone.utc) + timedelta(seconds=5)).isoformat()


def room(n):
    return f"room-{n % ROOMS:035}"


def pupil(n):
    return f"pupil-{n:034}"


def set_up_school():
    """Everyone moves to another room each hour, with no break, so no deadline can be met."""
    put_all([(f"/rooms/{room(n)}", {"name": "r" * 200, "proctors": []}) for n in range(ROOMS)], 200)
    form = {"name": "p" * 200, "groups": ["school"]}
    put_all([(f"/pupils/{pupil(n)}", form) for n in range(PUPILS)], 200)

    classes = PUPILS // SEATS
    sections = []
    for hour in range(SECTIONS_PER_PUPIL):
        for n in range(classes):
            seated = [pupil((n * SEATS + seat + hour * 7) % PUPILS) for seat in range(SEATS)]
            form = {"title": "A test", "start": after(hour * 60), "minutes": 60, "pupils": seated}
            sections.append((f"/rooms/{room(n)}/sections/s{hour}-{n}", form))
    put_all(sections, 204)

    for n in range(min(classes, ROOMS)):
        call("POST", f"/rooms/{room(n)}/sections/s0-{n}/start", {}, 204)
    return sections


def count_told(kind):
    count, cursor = 0, ""
    while cursor is not None:
        page = call("GET", f"/notices?limit=200&from={cursor}")
        count += sum(len(it["recipients"]) for it in page["items"] if it["kind"] == kind)
        cursor = page["next"]
    return count


def wait_until_told(kind, count):
    for _ in range(60):
        if count_told(kind) >= count:
            assert count_told(kind) == count
            return
        time.sleep(1)
    raise AssertionError(f"there were too few {kind} notices")


def hand_over_everything(path):
    count = 0
    while True:
        bundle = timed("POST", f"{path}/bundle")
        ids = [it["id"] for message in bundle["messages"] for it in message["deliveries"]]
        timed("POST", f"{path}/handovers", {"handed_over": ids}, 204)
        count += len(ids)
        if bundle["left"] == 0:
            return count


token = None
server = start()
try:
    token = call("POST", "/login", {"name": "principal", "password": PASSWORD})["token"]
    plans = set_up_school()
    first_room = f"/rooms/{room(0)}"
    for path in ["/rooms", "/pupils?limit=200", first_room, f"/pupils/{pupil(0)}"]:
        timed("GET", path)

    # Ten messages to every pupil fill the quota, which doesn't hold back an emergency.
    form = {"text": "x" * 2000, "deadline": after(30), "pupils": [pupil(n) for n in range(PUPILS)]}
    sent = [timed("POST", "/messages", form, 201)["id"] for _ in range(10)]
    timed("POST", "/messages", form, 409)
    rooms = [room(n) for n in range(ROOMS)]
    timed("POST", "/messages", dict(form, rooms=rooms, is_emergency=True), 201)
    wait_until_told("at_risk", 10 * PUPILS)
    timed("GET", "/notices?limit=200")

    timed("POST", f"/messages/{sent[0]}/interruption")
    ids = [it["delivery"] for it in timed("GET", "/interruptions")["requests"][0]["waiting"]]
    timed("POST", f"/interruptions/{sent[0]}", {"decision": "authorize", "deliveries": ids})
    timed("POST", f"/messages/{sent[1]}/withdrawal", status=204)

    # What follows shows that all of that is really on the disk.
    server.kill()
    server.wait()
    server = start()
    assert timed("GET", f"{first_room}/bundle")["ready"] == 2 * SEATS + 1
    assert hand_over_everything(first_room) == 2 * SEATS + 1
    timed("POST", f"{first_room}/sections/s0-0/finish", {"who": "everyone"}, 204)
    assert hand_over_everything(first_room) == 8 * SEATS
    deliveries = timed("GET", f"/messages/{sent[2]}")["deliveries"]
    assert sum(it["status"] == "handed_over" for it in deliveries) == SEATS

    overdue = timed("POST", "/messages", dict(form, deadline=soon(), is_emergency=True), 201)["id"]
    wait_until_told("missed", PUPILS)

    # With nobody testing, every pupil is still in the room where they finished.
    classes = min(PUPILS // SEATS, ROOMS)
    for n in range(1, classes):
        call("POST", f"/rooms/{room(n)}/sections/s0-{n}/finish", {"who": "everyone"}, 204)
    urgent = timed("POST", "/messages", dict(form, is_emergency=True), 201)["id"]
    assert not any(it["is_at_risk"] for it in timed("GET", f"/messages/{urgent}")["deliveries"])

    # A room can't find any of its class, so their emergencies are at risk there.
    bundle = call("POST", f"/rooms/{room(1)}/bundle")
    ids = [it["id"] for message in bundle["messages"] for it in message["deliveries"]]
    timed("POST", f"/rooms/{room(1)}/handovers", {"returned": ids}, 204)
    deliveries = timed("GET", f"/messages/{urgent}")["deliveries"]
    assert [it.get("returned_by") for it in deliveries if it["is_at_risk"]] == [room(1)] * SEATS

    # Removing every other room's finished section changes none of that.
    for n in range(1, classes):
        (timed if n == 1 else call)("DELETE", f"/rooms/{room(n)}/sections/s0-{n}", status=204)
    again = timed("GET", f"/messages/{urgent}")["deliveries"]
    assert [it["is_at_risk"] for it in again] == [it["is_at_risk"] for it in deliveries]
    assert timed("GET", f"/rooms/{room(1)}/bundle")["ready"] == len(ids) + bundle["left"]

    # Running the first room's last section skips its others, and they stay skipped without it.
    last = f"{first_room}/sections/s{SECTIONS_PER_PUPIL - 1}-0"
    timed("POST", f"{last}/start", {}, 204)
    timed("POST", f"{last}/finish", {"who": "everyone"}, 204)
    timed("DELETE", last, status=204)
    statuses = [it["status"] for it in timed("GET", first_room)["sections"]]
    assert statuses == ["finished"] + ["skipped"] * (SECTIONS_PER_PUPIL - 2)

    # Planning one of them again brings back just that one.
    timed("PUT", *plans[3 * classes], 204)
    statuses[3] = "planned"
    assert [it["status"] for it in timed("GET", first_room)["sections"]] == statuses

    # A whole class comes late, is finished by mistake, and moves, which takes a new seat each.
    late = f"{first_room}/sections/s1-0"
    seats = next(it for it in call("GET", first_room)["sections"] if it["id"] == "s1-0")["seats"]
    named = {"pupils": [it["pupil"] for it in seats]}
    timed("POST", f"{late}/start", {"absent": named["pupils"]}, 204)
    timed("POST", f"{late}/seat", named, 204)
    timed("POST", f"{late}/finish", {"who": "everyone"}, 204)
    timed("POST", f"{late}/reopen", named, 204)
    away = dict(named, to=room(ROOMS - 1))
    assert timed("POST", f"{late}/move", away, 409)["error"] == "too_many"
    for n in range(classes):
        call("DELETE", f"/rooms/{room(n)}/sections/s2-{n}", status=204)
    opened = timed("POST", f"{late}/move", away)["section"]
    shown = next(it for it in timed("GET", f"/rooms/{away['to']}")["sections"] if it["id"] == opened)
    assert [3000 < it["seconds_left"] <= 3600 for it in shown["seats"]] == [True] * SEATS

    # One more can join them only if their section isn't full.
    other = f"/rooms/{room(1)}/sections/s1-1"
    call("POST", f"{other}/start", {}, 204)
    timed("POST", f"{other}/move", dict(away, pupils=[pupil(SEATS + 7)]), 409 if SEATS == 500 else 200)

    # The largest message is brought forward, and its miss is reported at the new deadline.
    for message in call("GET", "/messages")["items"]:
        if message["id"] != overdue:
            call("POST", f"/messages/{message['id']}/withdrawal", status=204)
    largest = call("POST", "/messages", dict(form, rooms=rooms), 201)["id"]
    timed("POST", f"/messages/{largest}/deadline", {"deadline": soon()})
    wait_until_told("missed", 2 * PUPILS + ROOMS)

    # A message whose deadline has passed needs room in the quota again, unless it's an emergency.
    sent = [call("POST", "/messages", form, 201)["id"] for _ in range(10)]
    later = {"deadline": after(45)}
    assert timed("POST", f"/messages/{largest}/deadline", later, 409)["error"] == "too_many"
    timed("POST", f"/messages/{overdue}/deadline", later)
    timed("POST", f"/messages/{sent[0]}/deadline", later)
    for message in sent[:3]:
        call("POST", f"/messages/{message}/withdrawal", status=204)
    timed("POST", f"/messages/{largest}/deadline", later)

    server.terminate()
    assert server.wait(30) == 0, "the server didn't stop cleanly"
finally:
    server.kill()
