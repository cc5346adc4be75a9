#!/usr/bin/env python3
"""Sends the heaviest requests several at once, to one core. Each has to get its answer.

Any arguments are a command that runs the program, such as one that slows it down.
"""
import sys
from concurrent.futures import ThreadPoolExecutor

from harness import add_meeting, call, save_counts, server


def at_once(count, action):
    with ThreadPoolExecutor(count) as pool:
        return list(pool.map(action, range(count)))


def check_largest_results():
    """Each of 5,000 brokers has voted 900 of its 500 shares, on each of 100 resolutions."""
    meeting = add_meeting(5000)
    save_counts(meeting, in_favor=500, held=400)
    for results in at_once(16, lambda _: call("GET", f"/meetings/{meeting}/results")):
        assert [(each["counted"], each["held"]) for each in results["resolutions"]] == [
            ({"for": 2_500_000, "against": 0, "abstain": 0}, 2_000_000)
        ] * 100


def check_slower_machine():
    """Five times the largest register is as much work as that one is on a much slower machine."""
    meeting = add_meeting(25_000)
    for results in at_once(4, lambda _: call("GET", f"/meetings/{meeting}/results")):
        assert [each["unvoted"] for each in results["resolutions"]] == [25_000 * 500] * 100


with server(*sys.argv[1:], STET_CORES="1"):
    check_slower_machine()
    check_largest_results()
