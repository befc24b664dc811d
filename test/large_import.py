#!/usr/bin/env python3
"""Imports the largest texts into a growing palette, as a designer, with the usual limit on saves."""
import json
import time

from team import Refused, running_server

ROUNDS, MOST = 5, 200


def theme(first, count):
    return {f"Série {it:05} ".ljust(60, "é"): f"#{it:06X}" for it in range(first, first + count)}


def paste(person, colors):
    start = time.monotonic()
    reply = person.call("importing/paste", text=json.dumps(colors, indent=2))
    print(f"{reply}: {1000 * (time.monotonic() - start):.0f} ms")
    return reply["added"], reply["already_there"]


def refusal(person, colors):
    try:
        paste(person, colors)
    except Refused as refused:
        return json.loads(refused.body)["message"]
    raise SystemExit("It was accepted.")


with running_server(saves_per_second=None) as admin:
    dee = admin.invite("dee", role="designer")
    for first in range(0, ROUNDS * MOST, MOST):
        assert paste(dee, theme(first, MOST)) == (MOST, 0)
    size = ROUNDS * MOST
    assert paste(dee, theme(size - MOST, MOST)) == (0, MOST)
    assert refusal(dee, theme(size, MOST + 1)).endswith("this has 201.")
    assert refusal(dee, theme(size, MOST - 1) | {"Fog": "#11223380"}).startswith("Entry 200, “Fog”")
    assert {it["name"]: f"#{it['shade']:06X}" for it in dee.call("palette/swatches")} == theme(0, size)
