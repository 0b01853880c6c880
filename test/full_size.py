#!/usr/bin/env python3
"""Runs the built server on an array of 1,801 tanks, a little more than the real one has.

It checks the count and the whole ranking against a recount, and that the largest requests fit.
It also times the planner, and searches for a better outing than the one that it proposes.
"""
import datetime
import itertools
import json
import os
import random
import subprocess
import time
import urllib.error
import urllib.request
import uuid

RINGS = 24
STEPS = [(0, 0), (1, 0), (0, 1), (-1, 1), (-1, 0), (0, -1), (1, -1)]
BASE = (0, 0)
ACCOUNT = {"email": "admin@example.com", "password": "a-long-password"}
cookies = {}


def call(export, is_refused=False, **arguments):
    """Returns the result, or if it `is_refused`, the reason."""
    headers = {
        "content-type": "application/json",
        "origin": os.environ["URL"],
        "idempotency-key": str(uuid.uuid4()),
        "cookie": "; ".join(f"{name}={value}" for name, value in cookies.items()),
    }
    address = f"{os.environ['URL']}/_calls/{export}"
    request = urllib.request.Request(address, json.dumps(arguments).encode(), headers)
    started = time.monotonic()
    try:
        reply = urllib.request.urlopen(request, timeout=30)
    except urllib.error.HTTPError as refusal:
        if is_refused and refusal.code < 500:
            return refusal.read().decode()
        raise SystemExit(f"{export}: {refusal.code} {refusal.read().decode()}")
    assert not is_refused, f"{export} wasn't refused"
    body = reply.read()
    print(f"{export}: {len(body):,} bytes in {time.monotonic() - started:.2f} s")
    for cookie in reply.headers.get_all("set-cookie") or []:
        name, value = cookie.split(";")[0].split("=", 1)
        cookies[name] = value
    return json.loads(body or "null")


def wait_for_server():
    for _ in range(200):
        try:
            return urllib.request.urlopen(f"{os.environ['URL']}/healthz", timeout=5)
        except OSError:
            time.sleep(0.1)
    raise SystemExit("the server didn't start")


def site_of(tank):
    return tank["site"]["column"], tank["site"]["row"]


def count(working):
    return sum(all((c + dc, r + dr) in working for dc, dr in STEPS) for c, r in working)


def lay_out():
    span = range(-RINGS, RINGS + 1)
    sites = [(c, r) for c in span for r in span if abs(c + r) <= RINGS]
    headings = "number,name,column,row,remarks"
    lines = [f"{n},{'Ñ' * 40},{c},{r}," for n, (c, r) in enumerate(sites, 1)]
    dittos = [headings, lines[0] + '"', *lines[1:-1], lines[-1] + '"']
    assert "line 2 may be hiding" in call("layout/add_list", is_refused=True, list="\n".join(dittos))

    # These bring the request close to its limit of 8 MB.
    remark = '"' + '2"" pipe\n' * 340 + '"'
    rows = [",,,", headings, *(line + remark for line in lines)]
    assert call("layout/add_list", list="\n".join(rows)) == 1801


def expected_ranking(tanks):
    """Each repair's numbers and gain, best first. Every tank here went down at the same moment."""
    working = {site_of(tank) for tank in tanks if tank["status"] == "working"}
    down = {site_of(tank): tank["number"] for tank in tanks if tank["status"] == "down"}
    repairs = {frozenset([site]) for site in down}
    for c, r in map(site_of, tanks):
        lacking = frozenset((c + dc, r + dr) for dc, dr in STEPS) - working
        if len(lacking) == 2 and lacking.issubset(down):
            repairs.add(lacking)

    now = count(working)
    ranked = [(sorted(map(down.get, sites)), count(working | sites) - now) for sites in repairs]
    return sorted(ranked, key=lambda repair: (-repair[1], len(repair[0]), repair[0]))


def check_ranking():
    board = call("board/overview")
    working = {site_of(tank) for tank in board["tanks"] if tank["status"] == "working"}
    assert len(board["complete"]) == count(working)
    assert any(repair.get("second") for repair in board["repairs"])
    listed = [
        ([tank["number"] for tank in (repair["first"], repair.get("second")) if tank], repair["gain"])
        for repair in board["repairs"]
    ]
    assert listed == expected_ranking(board["tanks"])


def check_claims():
    """Every save looks at every claim, so this is the most that the rules are ever given."""
    lay_out()
    call("reports/down", seen=call("tanks/list"), fault="radio", note="ñ" * 500)
    tomorrow = datetime.date.fromisoformat(call("board/overview")["today"]) + datetime.timedelta(1)
    call("visits/claim_tanks", seen=call("tanks/list"), day=str(tomorrow))
    board = call("board/overview")
    assert board["complete"] == [] and board["claimed_gain"] == 1657
    call("visits/confirm", seen=board["tanks"][900], note="")
    assert call("board/overview")["complete"] == []


def check_names():
    """The longest name goes on 1,800 claims, and doesn't stop a report on what was seen before."""
    call("account/rename", name="ñ" * 100)
    seen = call("tanks/list")
    call("people/rename", id=call("people/list")[0]["id"], name="🔭" * 100)
    visits = [tank["visit"] for tank in call("board/overview")["tanks"] if tank.get("visit")]
    assert [visit["holder"] for visit in visits] == ["🔭" * 100] * 1800

    call("reports/down", seen=seen, fault="battery", note="")
    authors = [entry["author"] for entry in call("logbook/page")["entries"]]
    assert authors == ["🔭" * 100] + ["Coordinator"] * (len(authors) - 1)


def check_tower():
    """A tower fails for the whole array and comes back, while one tank leaks."""
    call("reports/down", seen=call("tanks/list")[900:901], fault="water_leak", note="Liner torn")
    leaking = call("tanks/list")[900]
    call("reports/down", seen=call("tanks/list"), fault="radio", note="ñ" * 500)
    call("reports/faults_over", seen=call("tanks/list"), over=["radio"])
    assert [tank for tank in call("tanks/list") if tank["status"] != "working"] == [leaking]

    opened = call("logbook/open", id=call("logbook/page")["entries"][0]["id"])
    assert [tank["number"] for tank in opened["tanks"]] == [n for n in range(1, 1802) if n != 901]
    call("reports/working", seen=[leaking])


def distance(a, b):
    east, north = a[0] - b[0], a[1] - b[1]
    return max(abs(east), abs(north), abs(east + north))


def steps_round(sites):
    ways = ([BASE, *order, BASE] for order in itertools.permutations(sites))
    return min(sum(map(distance, way, way[1:])) for way in ways)


def plan_with(sites, most_steps):
    """Reports just these sites down together, and returns the tanks and the proposal."""
    down = [tank for tank in call("tanks/list") if tank["status"] == "down"]
    if down:
        call("reports/working", seen=down)
    chosen = [tank for tank in call("tanks/list") if site_of(tank) in sites]
    call("reports/down", seen=chosen, fault="battery", note="")
    started = time.monotonic()
    proposal = call("planner/propose", most_stops=5, most_steps=most_steps, faults=["battery"])
    assert time.monotonic() - started < 3
    return call("tanks/list"), proposal


def check_is_best(tanks, route, most_steps):
    """Tries every outing, leaving off only where it can no longer match the proposed one."""
    working = {site_of(tank) for tank in tanks if tank["status"] == "working"}
    down = {site_of(tank): tank["number"] for tank in tanks if tank["status"] == "down"}
    stops = sorted(map(site_of, route["stops"]), key=down.get)
    gain, steps = count(working | set(stops)) - count(working), steps_round(stops)
    assert route["total"] == steps <= most_steps and 0 < len(stops) <= 5
    proposed = (-gain, len(stops), steps, [down[site] for site in stops])

    def around(site):
        return {(site[0] + dc, site[1] + dr) for dc, dr in STEPS}

    # For each tank, what each of its hexagons lacks.
    lacking = {site: [around(center) - working for center in around(site)] for site in down}

    def try_adding(chosen, so_far, later):
        for at, site in enumerate(later):
            more = chosen | {site}
            restored = so_far + sum(map(more.issuperset, lacking[site]))
            most = restored + 7 * (5 - len(more))
            if most < gain or (most == gain and steps_round(more) > steps):
                continue
            if restored >= gain and (length := steps_round(more)) <= most_steps:
                assert (-restored, len(more), length, sorted(map(down.get, more))) >= proposed
            if len(more) < 5:
                try_adding(more, restored, later[at + 1 :])

    try_adding(set(), 0, list(down))


def check_outings():
    call("layout/set_base", change={"was": None, "now": {"column": BASE[0], "row": BASE[1]}})
    sites = sorted(map(site_of, call("tanks/list")), key=lambda site: distance(site, BASE))
    scattered = random.Random(2).sample(sites, 60)

    # Every five of these restore 35, so the steps have to decide between five million outings.
    far_apart = [(c, r) for c, r in sites if c % 3 == r % 3 == 0 and distance((c, r), BASE) < 23][-60:]
    for down, most_steps in [(scattered, 999), (scattered, 60), (sites[:60], 999), (far_apart, 999)]:
        tanks, proposal = plan_with(set(down), most_steps)
        assert not proposal["may_fall_short"]
        check_is_best(tanks, proposal["route"], most_steps)

    assert plan_with(set(sites), 999)[1].get("route") is None

    tanks, proposal = plan_with(set(random.Random(3).sample(sites, 400)), 999)
    working = {site_of(tank) for tank in tanks if tank["status"] == "working"}
    gain = count(working | set(map(site_of, proposal["route"]["stops"]))) - count(working)
    assert proposal["may_fall_short"] and gain >= call("board/overview")["repairs"][0]["gain"]
    call("reports/working", seen=[tank for tank in tanks if tank["status"] == "down"])


def check():
    call("account/sign_in", **ACCOUNT)
    lay_out()

    # The largest request is about every tank, when each has the longest name and note.
    call("reports/down", seen=call("tanks/list"), fault="radio", note="ñ" * 500)
    assert len(call("board/overview")["repairs"]) == 1801
    call("reports/working", seen=call("tanks/list"))
    assert len(call("board/overview")["complete"]) == 1657
    check_tower()
    check_outings()

    broken = random.Random(1).sample(call("tanks/list"), 120)
    call("reports/down", seen=broken, fault="battery", note="")
    check_ranking()
    call("layout/remove", seen=call("tanks/list"))
    check_claims()
    check_names()


settings = {"ADMIN_EMAIL": ACCOUNT["email"], "ADMIN_PASSWORD": ACCOUNT["password"]}
server = subprocess.Popen([os.environ["PROGRAM"]], env={**os.environ, **settings})
try:
    wait_for_server()
    check()
finally:
    server.terminate()
    server.wait()
