#!/usr/bin/env python3
"""Runs the built server on an array of 1,801 tanks, a little more than the real one has.

It checks the count and the whole ranking against a recount, and that the largest requests fit.
"""
import datetime
import json
import os
import random
import subprocess
import time
import urllib.error
import urllib.request
import uuid

RINGS = 24
STEPS = [(0, 0), (1, 0), (0, 1), (-1, 1), (-1, 0), (0, -1), (1, -1)]
ACCOUNT = {"email": "admin@example.com", "password": "a-long-password"}
cookies = {}


def call(export, **arguments):
    headers = {
        "content-type": "application/json",
        "origin": os.environ["URL"],
        "idempotency-key": str(uuid.uuid4()),
        "cookie": "; ".join(f"{name}={value}" for name, value in cookies.items()),
    }
    address = f"{os.environ['URL']}/_calls/{export}"
    request = urllib.request.Request(address, json.dumps(arguments).encode(), headers)
    started = time.monotonic()
    try:
        reply = urllib.request.urlopen(request, timeout=30)
    except urllib.error.HTTPError as refusal:
        raise SystemExit(f"{export}: {refusal.code} {refusal.read().decode()}")
    body = reply.read()
    print(f"{export}: {len(body):,} bytes in {time.monotonic() - started:.2f} s")
    for cookie in reply.headers.get_all("set-cookie") or []:
        name, value = cookie.split(";")[0].split("=", 1)
        cookies[name] = value
    return json.loads(body or "null")


def wait_for_server():
    for _ in range(200):
        try:
            return urllib.request.urlopen(f"{os.environ['URL']}/healthz", timeout=5)
        except OSError:
            time.sleep(0.1)
    raise SystemExit("the server didn't start")


def site_of(tank):
    return tank["site"]["column"], tank["site"]["row"]


def count(working):
    return sum(all((c + dc, r + dr) in working for dc, dr in STEPS) for c, r in working)


def lay_out():
    span = range(-RINGS, RINGS + 1)
    sites = [(c, r) for c in span for r in span if abs(c + r) <= RINGS]
    lines = [f"{n},{'Ñ' * 40},{c},{r}" for n, (c, r) in enumerate(sites, 1)]
    assert call("layout/add_list", list="\n".join(["number,name,column,row", *lines])) == 1801


def expected_ranking(tanks):
    """Each repair's numbers and gain, best first. Every tank here went down at the same moment."""
    working = {site_of(tank) for tank in tanks if tank["status"] == "working"}
    down = {site_of(tank): tank["number"] for tank in tanks if tank["status"] == "down"}
    repairs = {frozenset([site]) for site in down}
    for c, r in map(site_of, tanks):
        lacking = frozenset((c + dc, r + dr) for dc, dr in STEPS) - working
        if len(lacking) == 2 and lacking.issubset(down):
            repairs.add(lacking)

    now = count(working)
    ranked = [(sorted(map(down.get, sites)), count(working | sites) - now) for sites in repairs]
    return sorted(ranked, key=lambda repair: (-repair[1], len(repair[0]), repair[0]))


def check_ranking():
    board = call("board/overview")
    working = {site_of(tank) for tank in board["tanks"] if tank["status"] == "working"}
    assert len(board["complete"]) == count(working)
    assert any(repair.get("second") for repair in board["repairs"])
    listed = [
        ([tank["number"] for tank in (repair["first"], repair.get("second")) if tank], repair["gain"])
        for repair in board["repairs"]
    ]
    assert listed == expected_ranking(board["tanks"])


def check_claims():
    """Every save looks at every claim, so this is the most that the rules are ever given."""
    lay_out()
    call("reports/down", seen=call("tanks/list"), fault="radio", note="ñ" * 500)
    tomorrow = datetime.date.fromisoformat(call("board/overview")["today"]) + datetime.timedelta(1)
    call("visits/claim_tanks", seen=call("tanks/list"), day=str(tomorrow))
    board = call("board/overview")
    assert board["complete"] == [] and board["claimed_gain"] == 1657
    call("visits/confirm", seen=board["tanks"][900], note="")
    assert call("board/overview")["complete"] == []


def check_tower():
    """A tower fails for the whole array and comes back, while one tank leaks."""
    call("reports/down", seen=call("tanks/list")[900:901], fault="water_leak", note="Liner torn")
    leaking = call("tanks/list")[900]
    call("reports/down", seen=call("tanks/list"), fault="radio", note="ñ" * 500)
    call("reports/faults_over", seen=call("tanks/list"), over=["radio"])
    assert [tank for tank in call("tanks/list") if tank["status"] != "working"] == [leaking]

    opened = call("logbook/open", id=call("logbook/page")["entries"][0]["id"])
    assert [tank["number"] for tank in opened["tanks"]] == [n for n in range(1, 1802) if n != 901]
    call("reports/working", seen=[leaking])


def check():
    call("account/sign_in", **ACCOUNT)
    lay_out()

    # The largest request is about every tank, when each has the longest name and note.
    call("reports/down", seen=call("tanks/list"), fault="radio", note="ñ" * 500)
    assert len(call("board/overview")["repairs"]) == 1801
    call("reports/working", seen=call("tanks/list"))
    assert len(call("board/overview")["complete"]) == 1657
    check_tower()

    broken = random.Random(1).sample(call("tanks/list"), 120)
    call("reports/down", seen=broken, fault="battery", note="")
    check_ranking()
    call("layout/remove", seen=call("tanks/list"))
    check_claims()


settings = {"ADMIN_EMAIL": ACCOUNT["email"], "ADMIN_PASSWORD": ACCOUNT["password"]}
server = subprocess.Popen([os.environ["PROGRAM"]], env={**os.environ, **settings})
try:
    wait_for_server()
    check()
finally:
    server.terminate()
    server.wait()
