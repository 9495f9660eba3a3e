#!/usr/bin/env python3
"""Runs the built server with a large school, where many requests compete for places, groups and seats."""
import json
import os
import subprocess
import time
import urllib.error
import urllib.request
from concurrent.futures import ThreadPoolExecutor
from datetime import datetime, timedelta
from uuid import uuid4
from zoneinfo import ZoneInfo

STAFF, SENIORS, CAP, PANELS, GROUP_SIZE = 100, 20, 4, 80, 4
PAST_PANELS, FULL_GROUP = 20, 12
DUTIES = ["chair", "interviewer", "observer"]
LOGIN = {"email": "registrar@example.com", "password": "a-long-test-password"}
SCHOOL_ZONE = ZoneInfo("Europe/London")
ORIGIN = os.environ["URL"].rstrip("/")

browser = urllib.request.build_opener(
    urllib.request.ProxyHandler({}), urllib.request.HTTPCookieProcessor()
)


def call(route, **arguments):
    headers = {"content-type": "application/json", "origin": ORIGIN, "idempotency-key": uuid4().hex}
    body = json.dumps(arguments).encode()
    with browser.open(urllib.request.Request(f"{ORIGIN}/_calls/{route}", body, headers)) as reply:
        return json.loads(reply.read() or "null")


def wait_for_server():
    for _ in range(300):
        try:
            return browser.open(f"{ORIGIN}/healthz").close()
        except OSError:
            time.sleep(0.1)
    raise SystemExit("The server didn't start.")


def set_up_school():
    for n in range(STAFF):
        profile = dict(
            name=f"Teacher {n}", subject="maths", is_senior=n < SENIORS, cap=CAP, is_on_roster=True
        )
        call("people/invite", profile=profile, email=f"teacher{n}@example.com")
    for n in range(PANELS):
        hour = 10 + n % 8
        slot = {"day": f"2099-01-{10 + n // 8}", "from": f"{hour}:00", "to": f"{hour + 1}:00"}
        details = dict(name=f"Panel {n}", subject="maths", room="Hall", slot=slot)
        panel_id = call("timetable/add", details=details)
        for k in range(GROUP_SIZE):
            child = dict(first_name="Kit", surname=f"Family {n}-{k}", parents="Pat")
            call("applicants/add", panel_id=panel_id, child=child)


def is_granted(route, **arguments):
    try:
        call(route, **arguments)
        return True
    except urllib.error.HTTPError as refusal:
        assert refusal.code == 400, refusal.read()
        return False


def signs_up(wish):
    row, column, duty = wish
    return is_granted("places/sign_up", colleague_id=row["id"], seen=column["sitting"], duty=duty)


def rush_for_places():
    grid = call("grid/whole")
    seniors = [row for row in grid["rows"] if row["profile"]["is_senior"]]
    juniors = [row for row in grid["rows"] if not row["profile"]["is_senior"]]
    wishes = []
    for n, column in enumerate(grid["columns"]):
        # Each place is asked for twice, and nobody asks for more panels than their cap allows.
        wishes += [(seniors[n % SENIORS], column, "chair")] * 2
        for k in range(4):
            wishes.append((juniors[(n + k) % len(juniors)], column, DUTIES[1 + k // 2]))
    with ThreadPoolExecutor(8) as pool:
        assert sum(pool.map(signs_up, wishes)) == PANELS * len(DUTIES)


def check_grid(places_filled):
    started = time.monotonic()
    grid = call("grid/whole")
    print(f"With {places_filled} places filled, the grid took {time.monotonic() - started:.2f} s.")
    assert sum(row["load"] for row in grid["rows"]) == places_filled
    free = sum(len(it["appeal_chairs"]) + len(it["appeal_others"]) for it in grid["columns"])
    assert free == STAFF * PANELS - places_filled


def rush_for_groups():
    def groups():
        return [column["applicants"] for column in call("grid/whole")["columns"]]

    def moves(wish):
        child, panel, to = wish
        return is_granted("applicants/move", id=child["id"], from_id=panel["id"], seen=to)

    before = groups()
    first_id = call("timetable/list")[0]["sitting"]["id"]
    panels = [it["sitting"] for it in call("applicants/other_panels", from_id=first_id)]
    assert len(panels) == PANELS - 1

    # Each child on the later panels is sent to two of the first ten, which haven't room for all.
    wanted = 10
    wishes = [
        (child, panel, panels[(n + k) % wanted])
        for n, panel in enumerate(panels[wanted:])
        for child in call("applicants/group", panel_id=panel["id"])
        for k in range(2)
    ]
    with ThreadPoolExecutor(8) as pool:
        assert sum(pool.map(moves, wishes)) == wanted * (FULL_GROUP - GROUP_SIZE)
    after = groups()
    assert [len(group) for group in after[1 : wanted + 1]] == [FULL_GROUP] * wanted
    assert sorted(sum(after, [])) == sorted(sum(before, []))


def slot_that_soon_ends():
    """One second that begins in ten, by the school's clock, which may have to pass midnight first."""
    while True:
        starts = datetime.fromtimestamp(int(time.time()) + 10, SCHOOL_ZONE)
        ends = starts + timedelta(seconds=1)
        if ends.date() == starts.date():
            return {"day": f"{starts:%F}", "from": f"{starts:%T}", "to": f"{ends:%T}"}
        time.sleep(1)


def lodge_appeals():
    panel_ids = []
    for n in range(PAST_PANELS):
        details = dict(name=f"Past {n}", subject="maths", room="Hall", slot=slot_that_soon_ends())
        panel_ids.append(call("timetable/add", details=details))
        for k in range(FULL_GROUP):
            child = dict(first_name="Lou", surname=f"Appellant {n}-{k:02}", parents="Pat")
            call("applicants/add", panel_id=panel_ids[-1], child=child)
    time.sleep(12)
    stand_in = next(row for row in call("grid/whole")["rows"] if not row["profile"]["is_senior"])
    for panel_id in panel_ids:
        call("places/record_stand_in", colleague_id=stand_in["id"], panel_id=panel_id)

    # Two hearings share each hour.
    for n, child in enumerate(call("appeals/appellants")):
        day, hour = datetime(2099, 6, 1) + timedelta(days=n // 16), 10 + n // 2 % 8
        slot = {"day": f"{day:%F}", "from": f"{hour}:00", "to": f"{hour + 1}:00"}
        call("appeals/lodge", child_id=child["id"], booking=dict(room="Study", slot=slot))


def rush_for_seats():
    started = time.monotonic()
    appeals = call("appeals/list")
    print(f"With {len(appeals)} appeals to fill, their list took {time.monotonic() - started:.2f} s.")
    assert len(appeals) == PAST_PANELS * FULL_GROUP

    # Each senior is asked to chair both hearings in an hour, and can only chair one.
    seniors = [row for row in call("grid/whole")["rows"] if row["profile"]["is_senior"]]

    def chairs(n):
        senior, hearing = seniors[n // 2 % SENIORS], appeals[n]["hearing"]
        return is_granted("appeals/appoint", colleague_id=senior["id"], seen=hearing, seat="chair")

    with ThreadPoolExecutor(8) as pool:
        assert sum(pool.map(chairs, range(len(appeals)))) == len(appeals) // 2


settings = dict(os.environ, SMTP="log", ADMIN_EMAIL=LOGIN["email"], ADMIN_PASSWORD=LOGIN["password"])
with open("server.log", "w") as log:
    server = subprocess.Popen([os.environ["PROGRAM"]], env=settings, stdout=log, stderr=log)
try:
    wait_for_server()
    call("account/sign_in", **LOGIN)
    set_up_school()
    check_grid(0)
    rush_for_places()
    rush_for_groups()
    check_grid(PANELS * len(DUTIES))

    # When the clocks go back, a time in the repeated hour is read as the first, which has passed.
    if not any(datetime.fromtimestamp(time.time() + s, SCHOOL_ZONE).fold for s in (0, 600)):
        lodge_appeals()
        rush_for_seats()
finally:
    server.terminate()
    server.wait()
