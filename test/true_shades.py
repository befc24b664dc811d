#!/usr/bin/env python3
"""Counts the pixels of the built page's drawings, which have to show their exact shades on white.

A scene only reads the markup, so it would miss a style that tints a shade, or a shape that hides another.
"""
import os

from chromium import NoChromium, open_tab
from team import running_server

WHITE, PAIR = 0xFFFFFF, [0x1F77B4, 0xFF7F0E]
TWENTY = [0x0C0800 * number + 0xF0 - 11 * number for number in range(20)]

# The width of the window, and what the person has asked of their browser.
SCREENS = [
    (1280, {"prefers-color-scheme": "light"}),
    (1280, {"prefers-color-scheme": "dark"}),
    (1280, {"prefers-color-scheme": "dark", "forced-colors": "active"}),
    (390, {"prefers-color-scheme": "light"}),
]


def use_screen(tab, width, preferences):
    tab.send("Emulation.setDeviceMetricsOverride", width=width, height=1600, deviceScaleFactor=3, mobile=False)
    tab.send("Emulation.setEmulatedMedia", features=[{"name": k, "value": v} for k, v in preferences.items()])


def add_charts(admin, shades, kinds):
    ids = [admin.call("palette/add", shade=shade, name=f"{shade:06X}", usage="") for shade in shades]
    details = [{"name": kind, "dashboard": "All", "kind": kind, "color_ids": ids} for kind in kinds]
    return [admin.call("charts/add", details=it) for it in details]


def check_pair(tab, where):
    # These are the least shares of the swatches, the lines and the dots that each shade has to cover.
    for number, least in enumerate([0.45, 0.01, 0.008], 1):
        pixels = tab.pixels_in(f".pair-drawing > svg:nth-child({number})")
        shares = [pixels.get(shade, 0) / sum(pixels.values()) for shade in PAIR]
        commonest = sorted(pixels, key=pixels.get)[-3:]
        assert set(commonest) == {WHITE, *PAIR}, (where, number, [f"{it:06X}" for it in commonest])
        assert min(shares) > max(least, 0.75 * max(shares)), (where, number, shares)


def check_drawings(admin, tab):
    tab.sign_in_as(admin)
    add_charts(admin, PAIR, ["bars"])
    for screen in SCREENS:
        use_screen(tab, *screen)
        for address in ["/review", "/pairs/1f77b4/ff7f0e"]:
            tab.visit(address)
            check_pair(tab, (screen, address))

    # Even in the largest chart, no color is hidden behind the others.
    use_screen(tab, *SCREENS[1])
    kinds = ["bars", "lines", "dots", "pie"]
    for kind, chart_id in zip(kinds, add_charts(admin, TWENTY, kinds)):
        tab.visit(f"/charts/{chart_id}")
        pixels = tab.pixels_in(".chart-figure svg")
        assert max(pixels, key=pixels.get) == WHITE, kind
        hidden = [f"{shade:06X}" for shade in TWENTY if pixels.get(shade, 0) < 0.002 * sum(pixels.values())]
        assert not hidden, (kind, hidden)


try:
    with running_server() as admin, open_tab() as tab:
        check_drawings(admin, tab)
except NoChromium as reason:
    with open(os.environ["SKIP_FILE"], "w") as skip_file:
        skip_file.write(str(reason))
