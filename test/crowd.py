#!/usr/bin/env python3
"""Sends the heaviest requests several at once, to one core. Each has to get its answer.

Any arguments are a command that runs the program, such as one that slows it down.
"""
import sys

from harness import add_meeting, at_once, call, save_counts, server, sql


def check_largest_results():
    """Each of 5,000 brokers has voted 900 of its 500 shares, on each of 100 resolutions."""
    meeting = add_meeting(5000)
    save_counts(meeting, in_favor=500, held=400)
    for results in at_once(16, lambda _: call("GET", f"/meetings/{meeting}/results")):
        assert [(each["counted"], each["held"]) for each in results["resolutions"]] == [
            ({"for": 2_500_000, "against": 0, "abstain": 0}, 2_000_000)
        ] * 100


def check_slower_machine():
    """Five times the largest register is as much work as that one is on a much slower machine."""
    meeting = add_meeting(25_000)
    for results in at_once(4, lambda _: call("GET", f"/meetings/{meeting}/results")):
        assert [each["unvoted"] for each in results["resolutions"]] == [25_000 * 500] * 100


def check_full_books():
    """Each of four brokers has 999 forms of 100 lines, and corrects one."""
    meeting = add_meeting(4)
    save_counts(meeting, in_favor=500, held=499)
    books = f"(select id from holding where meeting_id = {meeting}) book"
    sql(f"""
        insert into proxy (holding_id, number, reference, kind, filed_by)
        select id, number, number, 'additional', 1 from {books}, generate_series(1, 999) number;
        insert into line (holding_id, proxy, resolution, in_favor, against, abstain)
        select id, proxy, resolution, 1, 0, 0
        from {books}, generate_series(1, 999) proxy, generate_series(1, 100) resolution;
        update stored_position set held = held where holding_id in (select id from {books})""")
    brokers = call("GET", f"/meetings/{meeting}/brokers")["items"]
    paths = [f"/meetings/{meeting}/brokers/{each['broker']}" for each in brokers]

    lines = [{"resolution": number, "for": 2} for number in range(1, 101)]
    correction = {"kind": "replacement", "reference": "A", "replaces": 1, "lines": lines}
    ruling = {"proxy": 2, "resolution": 1, "strike": {"for": 1}, "reason": "On loan"}
    for method, rest, body, status, held in [
        ("POST", "/proxies", correction, 201, 500),
        ("POST", "/rulings", ruling, 201, 499),
        ("PUT", "/entitlement", {"shares": 600}, 200, 399),
        ("POST", "/proxies/1000/withdraw", None, 200, 398),
        ("GET", "", None, 200, 398),
    ]:
        statements = at_once(len(paths), lambda n: call(method, paths[n] + rest, body, status))
        assert [each["resolutions"][0]["held"] for each in statements] == [held] * len(paths)


with server(*sys.argv[1:], STET_CORES="1"):
    check_full_books()
    check_slower_machine()
    check_largest_results()
