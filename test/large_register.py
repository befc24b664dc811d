#!/usr/bin/env python3
"""Fills the built server with a large register, and compares its answers with a plain model's."""
import http.cookiejar
import itertools
import json
import os
import random
import subprocess
import time
import urllib.request

URL = os.environ["URL"].rstrip("/")
ADMIN = {"email": "admin@example.com", "password": "a-password"}
browser = urllib.request.build_opener(
    urllib.request.ProxyHandler({}),
    urllib.request.HTTPCookieProcessor(
        # Browsers send a secure cookie to the loopback address, so this does too.
        http.cookiejar.CookieJar(http.cookiejar.DefaultCookiePolicy(secure_protocols=["http"]))
    ),
)


def call(export, **arguments):
    headers = {"content-type": "application/json", "origin": URL}
    body = json.dumps(arguments).encode()
    with browser.open(urllib.request.Request(f"{URL}/_calls/{export}", body, headers), timeout=60) as reply:
        return json.load(reply)


def timed_call(export, **arguments):
    start = time.monotonic()
    result = call(export, **arguments)
    print(f"{export}: {1000 * (time.monotonic() - start):.0f} ms")
    return result


def wait_for_server():
    for _ in range(300):
        try:
            return browser.open(f"{URL}/healthz", timeout=5).close()
        except OSError:
            time.sleep(0.1)
    raise SystemExit("The server didn't start.")


def pairs_in(charts):
    return {frozenset(pair) for chart in charts for pair in itertools.combinations(chart, 2)}


def tally(pairs, verdicts):
    said = [verdicts.get(pair) for pair in pairs]
    return {"cleared": said.count("distinct"), "unjudged": said.count(None), "clashing": said.count("alike")}


def fill_register(rng):
    """Adds 120 colors and 300 charts of up to 20, and judges 1,000 of their pairs."""
    shades = rng.sample(range(1, 1 << 24), 120)
    ids = {shade: call("palette/add", shade=shade, name=f"{shade:060}", usage="u" * 300) for shade in shades}
    charts = [rng.sample(shades, 2 + number % 19) for number in range(300)]
    for number, chart in enumerate(charts):
        color_ids = [ids[shade] for shade in chart]
        call("charts/add", details={"name": f"{number:060}", "dashboard": "All", "color_ids": color_ids})

    verdicts = {}
    for first, second in rng.sample(sorted(map(sorted, pairs_in(charts))), 1000):
        verdict = verdicts[frozenset((first, second))] = rng.choice(["distinct", "alike"])
        call("judging/judge", seen={"first": first, "second": second}, verdict=verdict, note="")
    return ids, charts, verdicts


def check_answers(ids, charts, verdicts):
    in_use = pairs_in(charts)
    assert timed_call("overview/summary")["tally"] == tally(in_use, verdicts)
    assert len(timed_call("overview/pair_rows")) == len(in_use)
    assert len(timed_call("review/queue")) == len(in_use) - len(verdicts)
    tallies = [card["tally"] for card in timed_call("charts/list")]
    assert tallies == [tally(pairs_in([chart]), verdicts) for chart in charts]

    shade = charts[-1][0]
    proposal_id = call("proposing/propose", color_id=ids[shade], shade=0, reason="")
    stakes = timed_call("proposals/one", id=proposal_id)["surroundings"]
    assert len(stakes["pairs"]) == sum(shade in pair for pair in in_use)
    assert len(stakes["charts"]) == sum(shade in chart for chart in charts)


settings = {"DATA": "data", "ADMIN_EMAIL": ADMIN["email"], "ADMIN_PASSWORD": ADMIN["password"]}
with open("server.log", "w") as log:
    server = subprocess.Popen([os.environ["PROGRAM"]], env=os.environ | settings, stderr=log)
try:
    wait_for_server()
    call("account/sign_in", **ADMIN)
    check_answers(*fill_register(random.Random(1)))
finally:
    server.terminate()
    server.wait()
