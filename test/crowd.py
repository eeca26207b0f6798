#!/usr/bin/env python3
"""Runs the built server with a list that would take months of hearings."""
import http.cookiejar
import json
import os
import subprocess
import time
import urllib.request
import uuid

SPEAKERS = 3000
CALLED = 90
STRUCK = 100
STOPS = 200
POSITIONS = ["support", "oppose", "neutral"]
URL = os.environ["URL"]
ADMIN = {"ADMIN_EMAIL": "admin@example.com", "ADMIN_PASSWORD": "a-long-password"}

browser = urllib.request.build_opener(
    urllib.request.ProxyHandler({}),
    urllib.request.HTTPCookieProcessor(http.cookiejar.CookieJar()),
)


def call(export, **arguments):
    headers = {"Content-Type": "application/json", "Origin": URL, "Idempotency-Key": uuid.uuid4().hex}
    request = urllib.request.Request(f"{URL}/_calls/{export}", json.dumps(arguments).encode(), headers)
    return json.loads(browser.open(request, timeout=30).read() or "null")


def wait_until_serving():
    for _ in range(300):
        try:
            return browser.open(f"{URL}/healthz", timeout=5)
        except OSError:
            time.sleep(0.1)
    raise SystemExit("The server didn't start.")


def check_a_crowd():
    call("account/sign_in", email=ADMIN["ADMIN_EMAIL"], password=ADMIN["ADMIN_PASSWORD"])
    details = {"title": "A stadium", "summary": "", "minutes_each": 3, "max_donors": 4}
    matter = call("matters/post", details=details)

    # Each position registers in one block, so the rotation has to interleave them.
    numbers = range(SPEAKERS // len(POSITIONS))
    for position in POSITIONS:
        for number in numbers:
            card = {"name": f"{position} {number}", "position": position, "address": "1 Elm Street"}
            call("registration/register_at_desk", matter_id=matter, **card)

    began = time.monotonic()
    order = [speaker["name"] for speaker in call("board/show", matter_id=matter)["order"]]
    print(f"The order of {len(order)} speakers took {time.monotonic() - began:.3f} s.")
    assert order == [f"{position} {number}" for number in numbers for position in POSITIONS]
    hold_a_hearing(matter, order)
    strike_out_duplicates(matter)
    stop_the_clocks(matter)
    change_positions(matter)
    remove_everyone(matter)


def open_a_hearing(matter):
    plan = {"starts": "2999-01-01T19:00:00Z", "place": "City Hall", "minutes": 720}
    call("hearings/schedule", seen=call("matters/one", id=matter)["sitting"], plan=plan)
    call("hearings/open", seen=call("matters/one", id=matter)["sitting"], minutes=720)


def hold_a_hearing(matter, order):
    """The rules on turns read the whole list at each call, so they're run at this size too."""
    open_a_hearing(matter)
    began = time.monotonic()
    speakers = call("board/show", matter_id=matter)["order"]
    for speaker in speakers[:CALLED]:
        call("podium/start", called=speaker["ticket"])
        started = call("board/show", matter_id=matter)["podium"]["started"]
        call("podium/record", ticket=speaker["ticket"], started=started)
    call("podium/pass_over", called=speakers[CALLED]["ticket"])
    print(f"Hearing {CALLED} of them took {time.monotonic() - began:.3f} s.")

    call("hearings/close", seen=call("matters/one", id=matter)["sitting"])
    rows = call("record/show", matter_id=matter)["rows"]
    left = call("board/show", matter_id=matter)["order"]
    assert [row["name"] for row in rows] == order[: CALLED + 1]
    assert [row["event"] == "not_here" for row in rows] == [False] * CALLED + [True]
    assert [speaker["name"] for speaker in left if speaker["is_carried_over"]] == order[CALLED:]


def strike_out_duplicates(matter):
    original, *duplicates = call("board/show", matter_id=matter)["order"][: STRUCK + 1]
    began = time.monotonic()
    for duplicate in duplicates:
        call("duplicates/strike_out", ticket=duplicate["ticket"], original=original["ticket"])
    rows = call("record/show", matter_id=matter)["rows"]
    print(f"Striking out {STRUCK} of them took {time.monotonic() - began:.3f} s.")
    assert [row["name"] for row in rows[CALLED + 1 :]] == [it["name"] for it in duplicates]
    assert len(call("board/show", matter_id=matter)["order"]) == SPEAKERS - CALLED - STRUCK


def stop_the_clocks(matter):
    """One speech is paused again and again, by the clerk and by a recess in turn."""
    open_a_hearing(matter)
    ticket = call("board/show", matter_id=matter)["order"][0]["ticket"]
    call("podium/start", called=ticket)
    speech = {"ticket": ticket, "started": call("board/show", matter_id=matter)["podium"]["started"]}

    began = time.monotonic()
    for number in range(1, STOPS + 1):
        call("podium/pause", pauses=2 * number - 2, **speech)
        call("podium/resume", pauses=2 * number - 1, **speech)
        which = {"matter_id": matter, "hearing": 2, "number": number}
        call("hearings/call_recess", which=which, minutes=120)
        shown_end = call("matters/one", id=matter)["recesses"]["current"]["expected_end"]
        call("hearings/set_recess_length", which=which, shown_end=shown_end, minutes=1)
        call("hearings/resume", which=which)
        call("podium/resume", pauses=2 * number, **speech)
    call("podium/record", **speech)
    rows = call("record/show", matter_id=matter)["rows"][CALLED + 1 + STRUCK :]
    print(f"{STOPS} pauses and {STOPS} recesses took {time.monotonic() - began:.3f} s.")
    assert [list(row["event"]) for row in rows] == [["spoke"]] + [["recess"]] * STOPS


def change_positions(matter):
    """Everyone who is left turns neutral, last first, so only their wait can put them in order."""
    speakers = call("board/show", matter_id=matter)["order"]
    tickets = sorted(speaker["ticket"] for speaker in speakers)
    began = time.monotonic()
    for ticket in reversed(tickets):
        call("registration/change_position", ticket=ticket, position="neutral")
    print(f"Changing the position of {len(tickets)} took {time.monotonic() - began:.3f} s.")
    order = call("board/show", matter_id=matter)["order"]
    assert [speaker["ticket"] for speaker in order] == tickets
    assert all(speaker["position"] == "neutral" and speaker["is_carried_over"] for speaker in order)


def remove_everyone(matter):
    speakers = call("board/show", matter_id=matter)["order"]
    began = time.monotonic()
    for speaker in speakers:
        call("registration/withdraw", ticket=speaker["ticket"])
    rows = call("record/show", matter_id=matter)["rows"]
    print(f"Removing {len(speakers)} took {time.monotonic() - began:.3f} s.")
    assert [row["name"] for row in rows if row["event"] == "removed"] == [it["name"] for it in speakers]
    assert call("board/show", matter_id=matter)["order"] == []


server = subprocess.Popen([os.environ["PROGRAM"]], env=os.environ | ADMIN, stderr=subprocess.DEVNULL)
try:
    wait_until_serving()
    check_a_crowd()
finally:
    server.terminate()
    server.wait()
