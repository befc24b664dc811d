#!/usr/bin/env python3
"""Times the screens when one color is in every chart, and has many open proposals.

Every open page asks for the size of its queue after each save, so that has to stay cheap.
"""
import time

from team import running_server

COLORS, PROPOSALS = 800, 100


def seconds(person, export, **arguments):
    """The best of three, since the machine may be busy."""
    times = []
    for _ in range(3):
        start = time.monotonic()
        person.call(export, **arguments)
        times.append(time.monotonic() - start)
    return min(times)


with running_server() as admin:
    common, *others = [admin.call("palette/add", shade=it, name=f"{it}", usage="") for it in range(COLORS)]
    for other in others:
        admin.call("charts/add", details={"name": "Chart", "dashboard": "All", "color_ids": [common, other]})
    for shade in range(COLORS, COLORS + PROPOSALS):
        admin.call("proposing/propose", listed=[{"color_id": common, "shade": shade}], reason="")
    assert admin.call("review/queue_size") == (PROPOSALS + 1) * len(others)

    # Listing the charts reads each of them once, which is about what one proposal should cost.
    allowed = 2 * PROPOSALS * seconds(admin, "charts/list")
    for export in ["review/queue_size", "proposals/list"]:
        taken = seconds(admin, export)
        print(f"{export}: {1000 * taken:.0f} ms, of {1000 * allowed:.0f} allowed")
        assert taken < allowed, export
