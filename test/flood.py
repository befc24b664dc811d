#!/usr/bin/env python3
"""Floods the built server from one account. Its cores have to share that account's allowance."""
import concurrent.futures
import time

from team import Refused, running_server


def is_saved(person, shade):
    seen = {"first": shade, "second": 0xFFFFFF, "revision": 0}
    try:
        person.call("judging/judge", seen=seen, verdict="distinct", note="")
    except Refused as refusal:
        assert refusal.args[0] == 429, refusal.args
        return False
    return True


with running_server(saves_per_second=None) as admin, concurrent.futures.ThreadPoolExecutor(8) as pool:
    ray, dee = admin.invite("ray"), admin.invite("dee")
    start = time.monotonic()
    flood = [pool.submit(is_saved, ray, it) for it in range(1000)]
    assert all(is_saved(dee, shade) for shade in range(20))
    saved = sum(it.result() for it in flood)
    seconds = time.monotonic() - start
    print(f"{saved} of 1,000 were saved in {seconds:.1f} s.")
    assert 40 <= saved <= 41 + 20 * seconds
    assert len(ray.call("review/my_judgments")) == saved
