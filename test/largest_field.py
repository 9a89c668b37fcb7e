#!/usr/bin/env python3
"""Eight phones haul 2,000 loads at once from a field with 12 owners, through the built server."""
import json
import os
import subprocess
import tempfile
import time
import urllib.request
import uuid
from concurrent.futures import ThreadPoolExecutor

LOADS = 2_000
POUNDS = 50_000
PARTS = range(1, 13)  # The owners have 1/78, 2/78 and so on.
BOSS = {"email": "boss@example.com", "password": "a-password"}

browser = urllib.request.build_opener(
    urllib.request.ProxyHandler({}), urllib.request.HTTPCookieProcessor()
)


def wait_until_up(site):
    for _ in range(300):
        try:
            return browser.open(f"{site}/healthz").close()
        except OSError:
            time.sleep(0.1)
    raise SystemExit("The server didn't start.")


def call(site, export, **arguments):
    headers = {"content-type": "application/json", "origin": site, "idempotency-key": uuid.uuid4().hex}
    request = urllib.request.Request(f"{site}/_calls/{export}", json.dumps(arguments).encode(), headers)
    with browser.open(request, timeout=60) as reply:
        return json.loads(reply.read() or "null")


def haul(site):
    call(site, "account/sign_in", **BOSS)
    call(site, "crews/start", name="Big Crew")
    owners = [{"id": n, "name": f"Owner {n}", "share": f"{n}/{sum(PARTS)}"} for n in PARTS]
    details = {"name": "Section", "crop": "corn", "usual_load": POUNDS, "owners": owners}
    field = call(site, "field_setup/add", entered=details)
    with ThreadPoolExecutor(8) as phones:
        list(phones.map(lambda _: call(site, "hauling/take_next", id=field, estimate=POUNDS), range(LOADS)))
    return [owner["stake"]["pounds"] for owner in call(site, "board/get", id=field)["field"]["owners"]]


with tempfile.TemporaryDirectory() as data:
    settings = {"DATA": data, "ADMIN_EMAIL": BOSS["email"], "ADMIN_PASSWORD": BOSS["password"]}
    server = subprocess.Popen([os.environ["PROGRAM"]], env=os.environ | settings, stderr=subprocess.DEVNULL)
    try:
        wait_until_up(os.environ["URL"])
        totals = haul(os.environ["URL"])
    finally:
        server.terminate()
        server.wait()

assert sum(totals) == LOADS * POUNDS, totals
for parts, pounds in zip(PARTS, totals, strict=True):
    assert abs(pounds - LOADS * POUNDS * parts / sum(PARTS)) < POUNDS, totals
