#!/usr/bin/env python3
"""Enters a large village into the built server, and checks its sums, offers and changes after a kill."""
import json
import os
import random
import subprocess
import time
import urllib.error
import urllib.request
import uuid

POLES, CONNECTIONS, CHANGES, OUTPUT = 300, 800, 15, 100_000
URL = os.environ["URL"]
browser = urllib.request.build_opener(urllib.request.ProxyHandler({}), urllib.request.HTTPCookieProcessor())


def start_server():
    settings = {"ADMIN_EMAIL": "admin@example.com", "ADMIN_PASSWORD": "a-long-password"}
    server = subprocess.Popen([os.environ["PROGRAM"]], env=os.environ | settings, stderr=subprocess.DEVNULL)
    for _ in range(300):
        try:
            browser.open(f"{URL}/healthz")
            break
        except OSError:
            time.sleep(0.1)
    return server


def call(export, /, **arguments):
    headers = {"content-type": "application/json", "origin": URL, "idempotency-key": str(uuid.uuid4())}
    request = urllib.request.Request(f"{URL}/_calls/{export}", json.dumps(arguments).encode(), headers)
    return json.loads(browser.open(request, timeout=30).read() or "null")


def needs_agreement(export, /, **arguments):
    try:
        call(export, **arguments)
        return False
    except urllib.error.HTTPError as refusal:
        return "overload-not-agreed" in refusal.read().decode()


def application(pole, watts, hours):
    return {"purpose": "home", "title": "Lights", "pole": pole, "watts": watts, "hours": hours}


def enter_village():
    """Returns the load that each stretch should have in each hour."""
    choose, feeds = random.Random(1), {}
    call("poles/set_output", output={"was": 0, "now": OUTPUT})
    for pole in range(1, POLES + 1):
        feeds[pole] = max(0, pole - choose.randint(1, 12))
        call("poles/add", wiring={"name": f"Pole {pole}", "fed_from": feeds[pole], "wire_watts": OUTPUT})

    loads = {stretch: [0] * 24 for stretch in range(POLES + 1)}
    for _ in range(CONNECTIONS):
        stretch, watts, hours = choose.randint(1, POLES), choose.randint(20, 200), choose.sample(range(24), 12)
        call("connections/record", application=application(stretch, watts, hours))
        while stretch is not None:
            for hour in hours:
                loads[stretch][hour] += watts
            stretch = feeds.get(stretch)
    return loads


def can_offer(watts):
    request_id = call("applying/apply", application=application(POLES, watts, [18]))
    try:
        call("offers/make", seen=case_of(request_id), hours=[18], days=1, message="")
        return True
    except urllib.error.HTTPError as refusal:
        assert "would overload" in refusal.read().decode()
        return False


def check_move(stretches):
    """Asks about moving the busiest branch behind the farthest other pole, on a wire of one watt."""
    branch = max(stretches[1:], key=lambda stretch: max(stretch["load"]))
    feed = max((it for it in stretches if branch["id"] not in it["route"]), key=lambda it: len(it["route"]))
    wiring = {"name": branch["name"], "fed_from": feed["id"], "wire_watts": 1}
    began = time.monotonic()
    overloads = call("poles/overloads_after", id=branch["id"], wiring=wiring)
    print(f"Trying a move took {time.monotonic() - began:.3f} s.")
    assert overloads == [{"pole_name": branch["name"], "limit": 1, "peak": max(branch["load"])}]
    was = {"name": branch["name"], "fed_from": branch["route"][1], "wire_watts": OUTPUT}
    assert needs_agreement("poles/change", id=branch["id"], change={"was": was, "now": wiring})


def check_overload():
    """Records the whole output at the last pole, and disconnects it again."""
    hog, began = application(POLES, OUTPUT, list(range(24))), time.monotonic()
    overloaded = call("connections/overloaded_hours", application=hog)
    assert overloaded == hog["hours"]
    assert needs_agreement("connections/record", application=hog, agreed=overloaded[1:])
    hog_id = call("connections/record", application=hog, agreed=overloaded)
    call("connections/disconnect", seen=case_of(hog_id), reason="A slip")
    assert call("requests/everyones")[-1]["hours"] == hog["hours"]
    print(f"Recording an overload, ending it and listing it took {time.monotonic() - began:.3f} s.")


def case_of(request_id):
    return call("requests/one", id=request_id)["listed"]["case"]


def check_changes(stretches):
    """Offers some connections one watt more, and accepts each. Returns how many saves that took."""
    me, listed = call("people/list")[0]["id"], call("requests/everyones")[:CHANGES]
    began, changes = time.monotonic(), []
    for item in listed:
        case, terms = item["case"], item["case"]["application"]
        call("connections/assign", seen=case, holder_id=me)
        changes.append(call("applying/ask_for_change", id=case["id"], application=terms | {"watts": terms["watts"] + 1}))
        call("offers/make", seen=case_of(changes[-1]), hours=terms["hours"], days=1, message="")

    added = [sum(hour in item["case"]["application"]["hours"] for item in listed) for hour in range(24)]
    expected = [load + more for load, more in zip(stretches[0]["load"], added)]
    turbine = call("supply/stretches")[0]
    assert (turbine["load"], turbine["offered"]) == (expected, added)
    for change in changes:
        call("offers/accept", seen=case_of(change))
    turbine = call("supply/stretches")[0]
    assert (turbine["load"], turbine["offered"]) == (expected, [0] * 24)
    print(f"Changing {CHANGES} connections took {time.monotonic() - began:.1f} s.")
    return 4 * CHANGES


def repeat_until_refused(most):
    """Returns how many saves worked. The server keeps each one's reply for a day."""
    for count in range(most):
        try:
            call("account/rename", name={"was": "Admin", "now": "Admin"})
        except urllib.error.HTTPError as refusal:
            assert refusal.code == 429
            return count
    return most


server = start_server()
try:
    call("account/sign_in", email="admin@example.com", password="a-long-password")
    began = time.monotonic()
    loads = enter_village()
    print(f"Entering the village took {time.monotonic() - began:.1f} s.")

    server.kill()
    server.wait()
    server = start_server()
    began = time.monotonic()
    stretches = call("supply/stretches")
    print(f"Charting it took {time.monotonic() - began:.3f} s.")
    assert {stretch["id"]: stretch["load"] for stretch in stretches} == loads
    check_move(stretches)
    check_overload()
    change_saves = check_changes(stretches)

    spare = OUTPUT - call("supply/stretches")[0]["load"][18]
    assert [can_offer(watts) for watts in (spare + 1, spare, 1)] == [False, True, False]

    # That whole village took under a quarter of the saves that one account may make in a day.
    # The move, the recording and the two offers that were refused count too.
    saves = 1 + POLES + CONNECTIONS + 4 + change_saves + 6
    assert saves + repeat_until_refused(5_000) == 5_000
finally:
    server.kill()
