#!/usr/bin/env python3
"""Runs the built server with a large school, where many requests compete for the same places."""
import json
import os
import subprocess
import time
import urllib.error
import urllib.request
from concurrent.futures import ThreadPoolExecutor
from uuid import uuid4

STAFF, SENIORS, CAP, PANELS, GROUP_SIZE = 100, 20, 4, 80, 4
DUTIES = ["chair", "interviewer", "observer"]
LOGIN = {"email": "registrar@example.com", "password": "a-long-test-password"}
ORIGIN = os.environ["URL"].rstrip("/")

browser = urllib.request.build_opener(
    urllib.request.ProxyHandler({}), urllib.request.HTTPCookieProcessor()
)


def call(route, **arguments):
    headers = {"content-type": "application/json", "origin": ORIGIN, "idempotency-key": uuid4().hex}
    body = json.dumps(arguments).encode()
    with browser.open(urllib.request.Request(f"{ORIGIN}/_calls/{route}", body, headers)) as reply:
        return json.loads(reply.read() or "null")


def wait_for_server():
    for _ in range(300):
        try:
            return browser.open(f"{ORIGIN}/healthz").close()
        except OSError:
            time.sleep(0.1)
    raise SystemExit("The server didn't start.")


def set_up_school():
    for n in range(STAFF):
        profile = dict(
            name=f"Teacher {n}", subject="maths", is_senior=n < SENIORS, cap=CAP, is_on_roster=True
        )
        call("people/invite", profile=profile, email=f"teacher{n}@example.com")
    for n in range(PANELS):
        hour = 10 + n % 8
        slot = {"day": f"2099-01-{10 + n // 8}", "from": f"{hour}:00", "to": f"{hour + 1}:00"}
        details = dict(name=f"Panel {n}", subject="maths", room="Hall", slot=slot)
        panel_id = call("timetable/add", details=details)
        for k in range(GROUP_SIZE):
            child = dict(first_name="Kit", surname=f"Family {n}-{k}", parents="Pat")
            call("applicants/add", panel_id=panel_id, child=child)


def signs_up(wish):
    row, column, duty = wish
    try:
        call("places/sign_up", colleague_id=row["id"], seen=column["sitting"], duty=duty)
        return True
    except urllib.error.HTTPError as refusal:
        assert refusal.code == 400, refusal.read()
        return False


def rush_for_places():
    grid = call("grid/whole")
    seniors = [row for row in grid["rows"] if row["profile"]["is_senior"]]
    juniors = [row for row in grid["rows"] if not row["profile"]["is_senior"]]
    wishes = []
    for n, column in enumerate(grid["columns"]):
        # Each place is asked for twice, and nobody asks for more panels than their cap allows.
        wishes += [(seniors[n % SENIORS], column, "chair")] * 2
        for k in range(4):
            wishes.append((juniors[(n + k) % len(juniors)], column, DUTIES[1 + k // 2]))
    with ThreadPoolExecutor(8) as pool:
        assert sum(pool.map(signs_up, wishes)) == PANELS * len(DUTIES)


def check_grid(places_filled):
    started = time.monotonic()
    grid = call("grid/whole")
    print(f"With {places_filled} places filled, the grid took {time.monotonic() - started:.2f} s.")
    assert sum(row["load"] for row in grid["rows"]) == places_filled
    free = sum(len(it["appeal_chairs"]) + len(it["appeal_others"]) for it in grid["columns"])
    assert free == STAFF * PANELS - places_filled


settings = dict(os.environ, SMTP="log", ADMIN_EMAIL=LOGIN["email"], ADMIN_PASSWORD=LOGIN["password"])
with open("server.log", "w") as log:
    server = subprocess.Popen([os.environ["PROGRAM"]], env=settings, stdout=log, stderr=log)
try:
    wait_for_server()
    call("account/sign_in", **LOGIN)
    set_up_school()
    check_grid(0)
    rush_for_places()
    check_grid(PANELS * len(DUTIES))
finally:
    server.terminate()
    server.wait()
