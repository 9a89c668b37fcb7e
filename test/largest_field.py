#!/usr/bin/env python3
"""Eight phones haul 2,000 loads at once from a field with 12 owners, through the built server.
Next they all take one for the same driver, on a crew of 200, and just one of those is saved.
Then they record 2,000 settlements at once in another, and carry half of them to the first.
Last, they add 1,000 fields with a ticket each, which the first one's totals for the year cover."""
import fcntl
import json
import os
import subprocess
import tempfile
import time
import urllib.error
import urllib.request
import uuid
from concurrent.futures import ThreadPoolExecutor

LOADS = 2_000
DRIVERS = 200
SETTLEMENTS = 2_000
FIELDS = 1_000
POUNDS = 50_000
PARTS = range(1, 13)  # The owners have 1/78, 2/78 and so on.
BOSS = {"email": "boss@example.com", "password": "a-password"}

browser = urllib.request.build_opener(
    urllib.request.ProxyHandler({}), urllib.request.HTTPCookieProcessor()
)


def wait_until_up(site):
    for _ in range(300):
        try:
            return browser.open(f"{site}/healthz").close()
        except OSError:
            time.sleep(0.1)
    raise SystemExit("The server didn't start.")


def call(site, export, **arguments):
    headers = {"content-type": "application/json", "origin": site, "idempotency-key": uuid.uuid4().hex}
    request = urllib.request.Request(f"{site}/_calls/{export}", json.dumps(arguments).encode(), headers)
    with browser.open(request, timeout=60) as reply:
        return json.loads(reply.read() or "null")


def add_field(site):
    owners = [{"id": n, "name": f"Owner {n}", "share": f"{n}/{sum(PARTS)}"} for n in PARTS]
    details = {"name": "Section", "crop": "corn", "usual_load": POUNDS, "owners": owners}
    return call(site, "field_setup/add", entered=details)


def owners_of(site, field):
    return call(site, "board/get", id=field)["field"]["owners"]


def haul(site, field):
    with ThreadPoolExecutor(8) as phones:
        list(phones.map(lambda _: call(site, "hauling/take_next", id=field, estimate=POUNDS), range(LOADS)))
    return [owner["stake"]["pounds"] for owner in owners_of(site, field)]


def race_for_one_driver(site, field):
    for n in range(DRIVERS):
        call(site, "crews/add_driver", name=f"Driver {n}", email=f"driver{n}@example.com")

    def refusal(_):
        try:
            call(site, "hauling/take_next", id=field, estimate=POUNDS, driver=f"driver  {DRIVERS - 1}")
        except urllib.error.HTTPError as refused:
            return json.loads(refused.read())["message"]

    with ThreadPoolExecutor(8) as phones:
        return [why for why in phones.map(refusal, range(8)) if why]


def settle(site, receiving):
    field = add_field(site)
    call(site, "weighing/add_missed", id=field, entered={"pounds": POUNDS, "under": 1})
    call(site, "finishing/set_finished", id=field, is_finished=True)

    def settle_a_pound(n):
        entered = {"debtor": 1, "creditor": 12, "pounds": 1}
        if n % 2:
            call(site, "settling/carry", id=field, entered=entered, to_id=receiving)
        else:
            call(site, "settling/pay", id=field, entered=entered, note="é" * 100)

    with ThreadPoolExecutor(8) as phones:
        list(phones.map(settle_a_pound, range(SETTLEMENTS)))
    return [[owner["settled"] for owner in owners_of(site, either)] for either in (field, receiving)]


def fill_year(site, field):
    def add_weighed_field(_):
        call(site, "weighing/add_missed", id=add_field(site), entered={"pounds": POUNDS, "under": 12})

    with ThreadPoolExecutor(8) as phones:
        list(phones.map(add_weighed_field, range(FIELDS)))
    return [(total["field_count"], total["pounds"]) for total in call(site, "board/get", id=field)["year_totals"]]


# Takes turns with play.sh, which says why. The lock is held until this script ends.
fcntl.flock(os.open(os.path.dirname(os.path.abspath(__file__)), os.O_RDONLY), fcntl.LOCK_EX)

with tempfile.TemporaryDirectory() as data:
    settings = {"DATA": data, "ADMIN_EMAIL": BOSS["email"], "ADMIN_PASSWORD": BOSS["password"]}
    server = subprocess.Popen([os.environ["PROGRAM"]], env=os.environ | settings, stderr=subprocess.DEVNULL)
    try:
        url = os.environ["URL"]
        wait_until_up(url)
        call(url, "account/sign_in", **BOSS)
        call(url, "crews/start", name="Big Crew")
        section = add_field(url)
        totals = haul(url, section)
        refusals = race_for_one_driver(url, section)
        settled, received = settle(url, section)
        year = fill_year(url, section)
    finally:
        server.terminate()
        server.wait()

assert sum(totals) == LOADS * POUNDS, totals
for parts, pounds in zip(PARTS, totals, strict=True):
    assert abs(pounds - LOADS * POUNDS * parts / sum(PARTS)) < POUNDS, totals
assert len(refusals) == 7 and all(f"still has load {LOADS + 1} " in why for why in refusals), refusals
assert settled == [-SETTLEMENTS] + [0] * 10 + [SETTLEMENTS], settled
assert received == [SETTLEMENTS // 2] + [0] * 10 + [-SETTLEMENTS // 2], received
assert year == [(FIELDS + 2, pounds) for pounds in [POUNDS] + [0] * 10 + [FIELDS * POUNDS]], year
