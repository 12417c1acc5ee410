#!/usr/bin/env python3
"""Fills the built server with the 300 jobs that a home may have, in the four shapes that cost the
most, and checks that every screen's query still answers, with the right counts."""
import contextlib
import http.cookiejar
import json
import os
import subprocess
import time
import urllib.error
import urllib.request

URL = os.environ["URL"]
client = urllib.request.build_opener(
    urllib.request.ProxyHandler({}), urllib.request.HTTPCookieProcessor(http.cookiejar.CookieJar())
)


def call(name, /, **arguments):
    body = json.dumps(arguments).encode()
    request = urllib.request.Request(f"{URL}/_calls/{name}", body, {"content-type": "application/json"})
    with client.open(request, timeout=30) as reply:
        return json.loads(reply.read() or "null")


@contextlib.contextmanager
def new_server(folder):
    settings = {"DATA": folder, "ADMIN_NAME": "Yuki", "ADMIN_PASSWORD": "a-password"}
    with subprocess.Popen([os.environ["PROGRAM"]], env=os.environ | settings, stderr=subprocess.DEVNULL) as server:
        try:
            for _ in range(300):
                with contextlib.suppress(OSError), client.open(f"{URL}/healthz"):
                    break
                time.sleep(0.1)
            call("account/sign_in", name="Yuki", password="a-password")
            yield
        finally:
            server.terminate()


def add_surfaces():
    """Returns 300 surfaces, each with its room's id."""
    for number in range(10):
        room_id = call("rooms/add", name=f"Room {number}", kind="other")
        was = call("rooms/one", id=room_id)["form"]
        rows = [{"id": f"new-{i}", "name": f"Surface {i}"} for i in range(30)]
        call("rooms/update", id=room_id, change={"was": was, "now": was | {"surfaces": rows}})
    return [it | {"room_id": room["id"]} for room in call("rooms/list") for it in room["form"]["surfaces"]]


def add_job(surface, dirties):
    form = {"title": "Scrub " * 13, "room_id": surface["room_id"], "surface": surface["name"], "needs_adult": False}
    call("plan/add", form=form | {"dirties": [it["id"] for it in dirties]})


def timed(name, /, **arguments):
    start = time.monotonic()
    result = call(name, **arguments)
    print(f"{name}: {time.monotonic() - start:.2f} s, {len(json.dumps(result)) // 1000} KB")
    return result


def check_screens(ready, last_step):
    assert len(timed("my_job/get")["offers"]) == ready
    assert len(timed("board/waiting")) == 300 - ready
    assert max(job["step"] for job in timed("plan/overview")["jobs"]) == last_step
    rooms = timed("board/home")
    assert sum(len(room["statuses"]) for room in rooms) == 300
    assert len(timed("board/inside", room_id=rooms[0]["id"])["jobs"]) == len(rooms[0]["statuses"])


# One long chain, in which each job dirties the next twenty.
with new_server("chain"):
    surfaces = add_surfaces()
    for at, surface in enumerate(surfaces):
        add_job(surface, surfaces[at + 1 : at + 21])
    check_screens(ready=1, last_step=300)

    try:
        add_job(surfaces[0], [])
        raise AssertionError("a job over the limit was accepted")
    except urllib.error.HTTPError as refusal:
        assert "up to 300 jobs" in json.load(refusal)["message"]

# Half of the jobs each wait for all of the other half.
with new_server("crowd"):
    surfaces = add_surfaces()
    for at in range(150):
        add_job(surfaces[at % 20], [])
        add_job(surfaces[100 + at], surfaces[:20])
    check_screens(ready=150, last_step=2)

# Forty rooms of 30 surfaces, each behind the last, and every job wets a floor.
with new_server("corridor"):
    rooms = []
    for number in range(40):
        room_id = call("rooms/add", name=f"Room {number}".ljust(40, "x"), kind="other")
        was = call("rooms/one", id=room_id)["form"]
        rows = was["surfaces"] + [{"id": f"new-{i}", "name": f"Surface {i}"} for i in range(27)]
        now = was | {"surfaces": rows, "reached_through": rooms[-1] if rooms else None}
        call("rooms/update", id=room_id, change={"was": was, "now": now})
        rooms.append(room_id)
    for at in range(300):
        form = {"title": "Scrub " * 13, "room_id": rooms[at % 40], "surface": "Floor", "needs_adult": False}
        call("plan/add", form=form | {"drying_minutes": 60})
    check_screens(ready=300, last_step=1)

    # The first offer is always in the innermost room that's open, so every floor ends up wet.
    for number in reversed(range(40)):
        card = call("my_job/get")["offers"][0]["card"]
        assert card["place"]["room_id"] == rooms[number] and len(card["closes"]) == 40 - number
        send = timed if number == 0 else call
        send("work/start", seen=card["version"])
        send("work/finish", seen=call("my_job/get")["in_hand"]["version"])
    waiting = timed("board/waiting")
    assert len(waiting) == 260 and max(len(card["waits"]) for card in waiting) == 40
    assert all(room["keep_out"] for room in timed("board/home"))

    # The outermost floor is given 15 minutes at a time, until it would end over a day away.
    def wet_floor():
        return next(it["can_lengthen"] for it in call("board/inside", room_id=rooms[0])["surfaces"] if it.get("drying"))

    for _ in range(91):
        call("work/mark_still_wet", seen=wet_floor())
    timed("work/mark_still_wet", seen=wet_floor())
    try:
        call("work/mark_still_wet", seen=wet_floor())
        raise AssertionError("a drying time of over a day was accepted")
    except urllib.error.HTTPError as refusal:
        assert "24 hours" in json.load(refusal)["message"]
    assert all(room["keep_out"] == {"drying": wet_floor()["until"]} for room in call("board/home"))

    was = call("rooms/one", id=rooms[20])["form"]
    timed("rooms/update", id=rooms[20], change={"was": was, "now": was | {"reached_through": None}})
    assert max(len(card["waits"]) for card in call("board/waiting")) == 20
    timed("work/mark_dry", seen=wet_floor())
    assert not call("board/home")[0].get("keep_out")

# Every job is handed back with the longest note, and one of them 500 times more.
with new_server("notes"):
    surfaces = add_surfaces()
    for surface in surfaces:
        add_job(surface, [])
    versions = [offer["card"]["version"] for offer in call("my_job/get")["offers"]]
    notes = [f"{number:03}".ljust(300, "床") for number in range(501)]

    def hand_back(version, note, send=call):
        call("work/start", seen=version)
        send("work/hand_back", seen=version | {"revision": version["revision"] + 1}, note=note)
        version["revision"] += 2

    for version in versions[1:]:
        hand_back(version, notes[0])
    for note in notes[:-1]:
        hand_back(versions[0], note)
    hand_back(versions[0], notes[-1], send=timed)
    check_screens(ready=300, last_step=1)
    assert [remark["note"] for remark in call("my_job/get")["offers"][0]["card"]["remarks"]] == notes
