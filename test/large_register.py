#!/usr/bin/env python3
"""Has a team work on a large register in the built server, and compares it with a plain model."""
import collections
import concurrent.futures
import itertools
import random
import time

from team import Refused, running_server


def timed(person, export, **arguments):
    start = time.monotonic()
    result = person.call(export, **arguments)
    print(f"{export}: {1000 * (time.monotonic() - start):.0f} ms")
    return result


def pairs_in(charts):
    return {frozenset(pair) for chart in charts for pair in itertools.combinations(chart, 2)}


class Register:
    """The plain model. Each method that changes it makes the same change on the server."""

    def __init__(self, admin):
        self.admin = admin
        self.ids = {}  # by shade, since each color here has its own
        self.charts = {}  # each one's shades, by its id
        self.verdicts = collections.defaultdict(dict)  # by pair, and then by reviewer
        self.changes = collections.Counter()  # of each reviewer's verdict on each pair

    def add_color(self, shade):
        self.ids[shade] = self.admin.call("palette/add", shade=shade, name=f"{shade:060}", usage="u" * 300)

    def add_chart(self, shades):
        color_ids = [self.ids[shade] for shade in shades]
        details = {"name": f"{len(self.charts):060}", "dashboard": "All", "color_ids": color_ids}
        self.charts[self.admin.call("charts/add", details=details)] = shades

    def edit_chart(self, chart_id, shades):
        was = self.admin.call("charts/one", id=chart_id)["card"]["details"]
        now = was | {"color_ids": [self.ids[shade] for shade in shades]}
        self.admin.call("charts/update", id=chart_id, change={"was": was, "now": now})
        self.charts[chart_id] = shades

    def judge(self, reviewer, first, second, verdict):
        """A verdict of None takes theirs back."""
        said = self.verdicts[frozenset((first, second))]
        theirs = (reviewer, frozenset((first, second)))
        seen = {"first": first, "second": second, "verdict": said.pop(reviewer, None), "revision": self.changes[theirs]}
        self.changes[theirs] += verdict != seen["verdict"]
        if verdict is None:
            reviewer.call("judging/take_back", seen=seen)
        else:
            reviewer.call("judging/judge", seen=seen, verdict=verdict, note="")
            said[reviewer] = verdict

    def propose(self, new_shades):
        """Takes each color's new shade, by its old one."""
        listed = [{"color_id": self.ids[old], "shade": new} for old, new in new_shades.items()]
        tried = timed(self.admin, "proposing/preview", tried=listed)
        page = timed(self.admin, "proposals/one", id=timed(self.admin, "proposing/propose", listed=listed, reason=""))
        assert page["surroundings"] == tried
        return page

    def adopt(self, plan):
        page = self.admin.call("proposals/one", id=plan["id"])
        timed(self.admin, "proposing/adopt", seen=plan, grounds=page["grounds"], warned_of=page["objections"])
        new_shades = {it["color"]["shade"]: it["shade"] for it in plan["changes"]}
        self.ids = {new_shades.get(shade, shade): color_id for shade, color_id in self.ids.items()}
        self.charts = {key: [new_shades.get(it, it) for it in chart] for key, chart in self.charts.items()}

    def neighbors(self, shade):
        return sorted({other for chart in self.charts.values() if shade in chart for other in chart} - {shade})

    def tally(self, pairs):
        said = [set(self.verdicts[pair].values()) for pair in pairs]
        clashing = sum("alike" in verdicts for verdicts in said)
        cleared, unjudged = said.count({"distinct"}), said.count(set())
        return {"cleared": cleared, "needs_second": 0, "unjudged": unjudged, "clashing": clashing}


def fill(register, reviewers, rng):
    """Adds 120 colors and 300 charts of up to 20, and has some of their pairs judged 2,000 times."""
    shades = rng.sample(range(1000, 1 << 24), 120)
    for shade in shades:
        register.add_color(shade)
    for number in range(300):
        register.add_chart(rng.sample(shades, 2 + number % 19))

    judged = rng.sample(sorted(map(sorted, pairs_in(register.charts.values()))), 1000)
    for pair in judged + rng.choices(judged[:200], k=1000):
        verdict = rng.choice(["distinct", "distinct", "alike", None])
        register.judge(rng.choice(reviewers), *rng.sample(pair, 2), verdict)
    for chart_id in rng.sample(list(register.charts), 30):
        register.edit_chart(chart_id, rng.sample(shades, rng.randint(2, 20)))


def check_answers(register, reviewer):
    in_use = pairs_in(register.charts.values())
    assert timed(reviewer, "overview/summary")["tally"] == register.tally(in_use)
    assert len(timed(reviewer, "overview/pair_rows")) == len(in_use)
    queued = [frozenset((it["first"], it["second"])) for it in timed(reviewer, "review/queue")]
    unanswered = {pair for pair in in_use if reviewer not in register.verdicts[pair]}
    assert len(queued) == len(unanswered) and set(queued) == unanswered
    tallies = [card["tally"] for card in timed(reviewer, "charts/list")]
    assert tallies == [register.tally(pairs_in([chart])) for chart in register.charts.values()]


def is_refused(attempt, how="against"):
    try:
        attempt()
    except Refused as refusal:
        assert f"isn't cleared {how}" in refusal.body, refusal.body
        return True
    return False


def adopt_a_busy_color(register, ray, sam):
    shade = max(register.ids, key=lambda it: len(register.neighbors(it)))
    neighbors = register.neighbors(shade)
    page = register.propose({shade: 0})
    plan, stakes = page["card"]["plan"], page["surroundings"]
    assert sorted(pair["second"]["shade"] for pair in stakes["pairs"]) == neighbors
    assert len(stakes["charts"]) == sum(shade in chart for chart in register.charts.values())

    for neighbor in neighbors[:-1]:
        register.judge(ray, 0, neighbor, "distinct")
    assert is_refused(lambda: register.adopt(plan))
    register.judge(ray, 0, neighbors[-1], "distinct")
    register.judge(sam, neighbors[-1], 0, "alike")
    assert is_refused(lambda: register.adopt(plan))
    register.judge(sam, neighbors[-1], 0, "distinct")
    register.adopt(plan)
    clearances = ray.call("proposals/one", id=plan["id"])["clearances"]
    cleared_by = {it["second"]["shade"]: sorted(it["reviewers"]) for it in clearances}
    assert cleared_by == {neighbor: ["ray"] for neighbor in neighbors} | {neighbors[-1]: ["ray", "sam"]}


def adopt_twenty_busy_colors(register, reviewers):
    busiest = sorted(register.ids, key=lambda it: len(register.neighbors(it)))[-20:]
    new_shades = {shade: 200 + number for number, shade in enumerate(busiest)}
    after = [[new_shades.get(it, it) for it in chart] for chart in register.charts.values()]
    expected = sorted(sorted(pair) for pair in pairs_in(after) if pair & set(new_shades.values()))
    page = register.propose(new_shades)
    plan, stakes = page["card"]["plan"], page["surroundings"]
    assert sorted(sorted([it["first"]["shade"], it["second"]["shade"]]) for it in stakes["pairs"]) == expected
    assert len(stakes["charts"]) == sum(bool(set(chart) & set(busiest)) for chart in register.charts.values())

    for pair in expected[:-1]:
        for reviewer in reviewers:
            register.judge(reviewer, *pair, "distinct")
    for export in ["review/queue_size", "proposals/list"]:
        timed(reviewers[0], export)
    assert is_refused(lambda: register.adopt(plan), how="for")
    register.judge(reviewers[0], *expected[-1], "distinct")
    register.adopt(plan)
    record = timed(reviewers[0], "proposals/one", id=plan["id"])["clearances"]
    assert sorted(sorted([it["first"]["shade"], it["second"]["shade"]]) for it in record) == expected
    print(f"Twenty colors had {len(expected)} pairs.")


def race_objections(register, ray, sam):
    """The simulated races have one core. Here an adoption stands only if it's saved first."""
    admin, (fixed, shade) = register.admin, (1, 2)
    for it in (fixed, shade):
        register.add_color(it)
    register.add_chart([fixed, shade])
    refusals = 0
    with concurrent.futures.ThreadPoolExecutor(2) as pool:
        for new_shade in range(3, 103):
            proposal_id = admin.call("proposing/propose", listed=[{"color_id": register.ids[shade], "shade": new_shade}], reason="")
            register.judge(ray, fixed, new_shade, "distinct")
            page = admin.call("proposals/one", id=proposal_id)
            shown = {"seen": page["card"]["plan"], "grounds": page["grounds"], "warned_of": page["objections"]}
            calls = [
                lambda: is_refused(lambda: admin.call("proposing/adopt", **shown)),
                lambda: register.judge(sam, fixed, new_shade, "alike"),
            ]
            was_refused = any(list(pool.map(lambda call: call(), calls[:: 1 if new_shade % 2 else -1])))
            newest = [entry["actor"] for entry in admin.call("history/list")["entries"][:2]]
            assert newest == (["sam", "ray"] if was_refused else ["sam", "Admin"]), newest
            now = admin.call("palette/one", id=register.ids[shade])["swatch"]["shade"]
            assert (now == new_shade) != was_refused
            refusals += was_refused
    print(f"The objection won {refusals} of 100 races.")


with running_server() as admin:
    reviewers = [admin.invite(name) for name in ("ray", "sam", "tia")]
    register = Register(admin)
    fill(register, reviewers, random.Random(1))
    check_answers(register, reviewers[0])
    adopt_a_busy_color(register, *reviewers[:2])
    check_answers(register, reviewers[1])
    adopt_twenty_busy_colors(register, reviewers[:2])
    check_answers(register, reviewers[2])
    race_objections(register, *reviewers[:2])
