#!/usr/bin/env python3
"""Enters a large village into the built server, and checks its sums and offers after a kill."""
import json
import os
import random
import subprocess
import time
import urllib.error
import urllib.request
import uuid

POLES, CONNECTIONS, OUTPUT = 300, 800, 100_000
URL = os.environ["URL"]
browser = urllib.request.build_opener(urllib.request.ProxyHandler({}), urllib.request.HTTPCookieProcessor())


def start_server():
    settings = {"ADMIN_EMAIL": "admin@example.com", "ADMIN_PASSWORD": "a-long-password"}
    server = subprocess.Popen([os.environ["PROGRAM"]], env=os.environ | settings, stderr=subprocess.DEVNULL)
    for _ in range(300):
        try:
            browser.open(f"{URL}/healthz")
            break
        except OSError:
            time.sleep(0.1)
    return server


def call(export, /, **arguments):
    headers = {"content-type": "application/json", "origin": URL, "idempotency-key": str(uuid.uuid4())}
    request = urllib.request.Request(f"{URL}/_calls/{export}", json.dumps(arguments).encode(), headers)
    return json.loads(browser.open(request, timeout=30).read() or "null")


def application(pole, watts, hours):
    return {"purpose": "home", "title": "Lights", "pole": pole, "watts": watts, "hours": hours}


def enter_village():
    """Returns the load that each stretch should have in each hour."""
    choose, feeds = random.Random(1), {}
    call("poles/set_output", output={"was": 0, "now": OUTPUT})
    for pole in range(1, POLES + 1):
        feeds[pole] = max(0, pole - choose.randint(1, 12))
        call("poles/add", wiring={"name": f"Pole {pole}", "fed_from": feeds[pole], "wire_watts": OUTPUT})

    loads = {stretch: [0] * 24 for stretch in range(POLES + 1)}
    for _ in range(CONNECTIONS):
        stretch, watts, hours = choose.randint(1, POLES), choose.randint(20, 200), choose.sample(range(24), 12)
        call("connections/record", application=application(stretch, watts, hours))
        while stretch is not None:
            for hour in hours:
                loads[stretch][hour] += watts
            stretch = feeds.get(stretch)
    return loads


def can_offer(watts):
    request_id = call("applying/apply", application=application(POLES, watts, [18]))
    case = call("requests/one", id=request_id)["listed"]["case"]
    try:
        call("offers/make", seen=case, hours=[18], days=1, message="")
        return True
    except urllib.error.HTTPError as refusal:
        assert "would overload" in refusal.read().decode()
        return False


def check_move(stretches):
    """Asks about moving the busiest branch behind the farthest other pole, on a wire of one watt."""
    branch = max(stretches[1:], key=lambda stretch: max(stretch["load"]))
    feed = max((it for it in stretches if branch["id"] not in it["route"]), key=lambda it: len(it["route"]))
    wiring = {"name": branch["name"], "fed_from": feed["id"], "wire_watts": 1}
    began = time.monotonic()
    overloads = call("poles/overloads_after", id=branch["id"], wiring=wiring)
    print(f"Trying a move took {time.monotonic() - began:.3f} s.")
    assert overloads == [{"pole_name": branch["name"], "limit": 1, "peak": max(branch["load"])}]


def repeat_until_refused(most):
    """Returns how many saves worked. The server keeps each one's reply for a day."""
    for count in range(most):
        try:
            call("account/rename", name={"was": "Admin", "now": "Admin"})
        except urllib.error.HTTPError as refusal:
            assert refusal.code == 429
            return count
    return most


server = start_server()
try:
    call("account/sign_in", email="admin@example.com", password="a-long-password")
    began = time.monotonic()
    loads = enter_village()
    print(f"Entering the village took {time.monotonic() - began:.1f} s.")

    server.kill()
    server.wait()
    server = start_server()
    began = time.monotonic()
    stretches = call("supply/stretches")
    print(f"Charting it took {time.monotonic() - began:.3f} s.")
    assert {stretch["id"]: stretch["load"] for stretch in stretches} == loads
    check_move(stretches)

    spare = OUTPUT - loads[0][18]
    assert [can_offer(watts) for watts in (spare + 1, spare, 1)] == [False, True, False]

    # That whole village took under a quarter of the saves that one account may make in a day.
    # The two offers that were refused count too.
    saves = 1 + POLES + CONNECTIONS + 6
    assert saves + repeat_until_refused(5_000) == 5_000
finally:
    server.kill()
