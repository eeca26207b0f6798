#!/usr/bin/env python3
"""Runs the built server with a list that would take months of hearings."""
import http.cookiejar
import json
import os
import subprocess
import time
import urllib.request
import uuid

SPEAKERS = 3000
POSITIONS = ["support", "oppose", "neutral"]
URL = os.environ["URL"]
ADMIN = {"ADMIN_EMAIL": "admin@example.com", "ADMIN_PASSWORD": "a-long-password"}

browser = urllib.request.build_opener(
    urllib.request.ProxyHandler({}),
    urllib.request.HTTPCookieProcessor(http.cookiejar.CookieJar()),
)


def call(export, **arguments):
    headers = {"Content-Type": "application/json", "Origin": URL, "Idempotency-Key": uuid.uuid4().hex}
    request = urllib.request.Request(f"{URL}/_calls/{export}", json.dumps(arguments).encode(), headers)
    return json.loads(browser.open(request, timeout=30).read() or "null")


def wait_until_serving():
    for _ in range(300):
        try:
            return browser.open(f"{URL}/healthz", timeout=5)
        except OSError:
            time.sleep(0.1)
    raise SystemExit("The server didn't start.")


def check_a_crowd():
    call("account/sign_in", email=ADMIN["ADMIN_EMAIL"], password=ADMIN["ADMIN_PASSWORD"])
    details = {"title": "A stadium", "summary": "", "minutes_each": 3, "max_donors": 4}
    matter = call("matters/post", details=details)

    # Each position registers in one block, so the rotation has to interleave them.
    numbers = range(SPEAKERS // len(POSITIONS))
    for position in POSITIONS:
        for number in numbers:
            card = {"name": f"{position} {number}", "position": position, "address": "1 Elm Street"}
            call("registration/register_at_desk", matter_id=matter, **card)

    began = time.monotonic()
    order = [speaker["name"] for speaker in call("board/show", matter_id=matter)["order"]]
    print(f"The order of {len(order)} speakers took {time.monotonic() - began:.3f} s.")
    assert order == [f"{position} {number}" for number in numbers for position in POSITIONS]


server = subprocess.Popen([os.environ["PROGRAM"]], env=os.environ | ADMIN, stderr=subprocess.DEVNULL)
try:
    wait_until_serving()
    check_a_crowd()
finally:
    server.terminate()
    server.wait()
