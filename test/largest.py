#!/usr/bin/env python3
"""Runs two copies of the built program on one database, at the limits of a meeting and of a book,
and races brokers against the closing of the polls.

The one argument is how many lines each of a full book's 1,000 proxies has, from 1 to 100.
"""
import socket
import sys
import time

from harness import at_once, call, send, server

BROKERS, RESOLUTIONS, PROXIES, MOST_SHARES = 5000, 100, 1000, 10**12
LINES = int(sys.argv[1]) if len(sys.argv) > 1 else 2
BASES = ["cast", "counted", "register"]
WORKERS = 4

# No request may take longer than this many seconds.
socket.setdefaulttimeout(60)


def timed(method, path, body=None, status=200):
    started = time.monotonic()
    reply = call(method, path, body, status)
    print(f"{time.monotonic() - started:5.2f} s  {method} {path}", flush=True)
    return reply


def form(reference, lines, kind="additional", choice="for", **more):
    lines = [{"resolution": n + 1, choice: MOST_SHARES} for n in range(lines)]
    return {"kind": kind, "reference": reference, "lines": lines, **more}


def add_broker(n):
    return call("POST", "/accounts", {"name": f"broker {n}", "role": "broker"}, 201, n)["id"]


def check_limits():
    *brokers, spare = at_once(BROKERS + 1, add_broker, WORKERS)
    new_meeting = {
        "name": "AGM",
        "quorum": "majority",
        "resolutions": [
            {"title": "\N{BALLOT BOX WITH BALLOT}" * 300, "basis": BASES[n % 3]} for n in range(RESOLUTIONS)
        ],
        "entitlements": [{"broker": id, "shares": MOST_SHARES} for id in brokers],
    }
    meeting = f"/meetings/{timed('POST', '/meetings', new_meeting, 201)['id']}"
    refused = timed("POST", f"{meeting}/brokers", {"broker": spare, "shares": 1}, 409)
    assert refused["code"] == "too_many"

    # Both copies file into one book at once, and each form gets a number of its own.
    book = f"{meeting}/brokers/{brokers[0]}"
    numbers = at_once(
        PROXIES - 1, lambda n: call("POST", f"{book}/proxies", form(str(n), LINES), 201, n)["number"], WORKERS
    )
    assert sorted(numbers) == list(range(1, PROXIES))
    timed("POST", f"{book}/proxies", form("last", RESOLUTIONS, "legal", "shares", attendee="Cy"), 201)
    assert call("POST", f"{book}/proxies", form("extra", 1), 409)["code"] == "too_many"

    ballot = {"lines": form("", RESOLUTIONS, choice="against")["lines"]}
    timed("POST", f"{book}/proxies/{PROXIES}/ballot", ballot)
    ruling = {"proxy": 1, "resolution": 1, "strike": {"for": MOST_SHARES}, "reason": "On loan"}
    timed("POST", f"{book}/rulings", ruling, 201)
    timed("POST", f"{book}/proxies/2/withdraw")
    timed("PUT", f"{book}/entitlement", {"shares": MOST_SHARES})
    assert len(timed("GET", f"{book}/resolutions/1")["proxies"]) == PROXIES - 1

    # With the widest forms, every other broker votes too.
    voters = brokers[1:] if LINES == RESOLUTIONS else brokers[1:50]
    at_once(len(voters), lambda n: call(
        "POST", f"{meeting}/brokers/{voters[n]}/proxies", form("all", RESOLUTIONS), 201, n
    ), WORKERS)

    results = timed("GET", f"{meeting}/results")
    first, has_quorum = results["resolutions"][0], LINES == RESOLUTIONS
    assert results["attendance"] == {
        "register": BROKERS * MOST_SHARES,
        "needed": BROKERS * MOST_SHARES // 2 + 1,
        "present": (len(voters) + 1) * MOST_SHARES,
        "is_met": has_quorum,
        "is_settled": has_quorum,
    }
    assert all(each["is_passing"] == has_quorum and each["non_votes"] == 0 for each in results["resolutions"])
    attending = timed("GET", f"{meeting}/attendance")["items"]
    assert [(each["broker"], each["present"]) for each in attending] == [
        (id, MOST_SHARES if id in [brokers[0], *voters] else 0) for id in sorted(brokers)[:100]
    ]
    assert first["counted"] == {"for": len(voters) * MOST_SHARES, "against": MOST_SHARES, "abstain": 0}
    assert first["held"] == (PROXIES - 3) * MOST_SHARES
    assert first["unvoted"] == (BROKERS - 1 - len(voters)) * MOST_SHARES
    assert len(timed("GET", f"{meeting}/overvotes")["items"]) == LINES
    timed("POST", f"{meeting}/close", status=204)

    # Another broker's whole form is struck, and the register then makes room for it.
    book = f"{meeting}/brokers/{voters[-1]}"
    call("PUT", f"{book}/entitlement", {"shares": 0})
    at_once(RESOLUTIONS, lambda n: call(
        "POST", f"{book}/rulings", {**ruling, "resolution": n + 1}, 201, n
    ), WORKERS)
    timed("PUT", f"{book}/entitlement", {"shares": MOST_SHARES})
    listed = timed("GET", f"{meeting}/overstruck")["items"]
    assert [each["overstruck"] for each in listed] == [MOST_SHARES] * RESOLUTIONS
    last = timed("GET", f"{meeting}/results")["resolutions"][-1]
    assert last["overstruck"] == last["outstanding"] - last["held"] == MOST_SHARES


def check_corrections():
    """Half of a full book is additional forms, and both copies correct them all at once."""
    broker, half = add_broker(0), PROXIES // 2
    new_meeting = {
        "name": "AGM",
        "resolutions": [{"title": "Item"}] * RESOLUTIONS,
        "entitlements": [{"broker": broker, "shares": MOST_SHARES}],
    }
    book = f"/meetings/{call('POST', '/meetings', new_meeting, 201)['id']}/brokers/{broker}"

    def correction(number):
        return form(f"corrects {number}", LINES, "replacement", "against", replaces=number)

    at_once(half, lambda n: call("POST", f"{book}/proxies", form(str(n), LINES), 201, n), WORKERS)
    at_once(half - 1, lambda n: call("POST", f"{book}/proxies", correction(n + 1), 201, n), WORKERS)
    last = timed("POST", f"{book}/proxies", correction(half), 201)["resolutions"][LINES - 1]
    assert last["counted"] == {"for": 0, "against": MOST_SHARES, "abstain": 0}
    assert last["held"] == (half - 1) * MOST_SHARES
    assert timed("GET", f"{book}/proxies/{PROXIES}")["replaces"] == half

    timed("POST", f"{book}/proxies/{PROXIES}/withdraw")
    standing = timed("GET", f"{book}/resolutions/{LINES}")["proxies"]
    assert [each["proxy"] for each in standing] == list(range(half, PROXIES))


def check_closing():
    """Brokers file without a pause, and the results just after the closing have to be final."""
    brokers = at_once(3, add_broker)
    new_meeting = {
        "name": "AGM",
        "resolutions": [{"title": "Item"}] * RESOLUTIONS,
        "entitlements": [{"broker": id, "shares": MOST_SHARES} for id in brokers],
    }
    meeting = f"/meetings/{call('POST', '/meetings', new_meeting, 201)['id']}"

    def act(n):
        if n == len(brokers):
            time.sleep(0.05)
            call("POST", f"{meeting}/close", status=204)
            return call("GET", f"{meeting}/results")
        for count in range(PROXIES):
            path = f"{meeting}/brokers/{brokers[n]}/proxies"
            status, reply = send("POST", path, form(str(count), RESOLUTIONS), n)
            if status != 201:
                assert (status, reply.get("code")) == (409, "closed"), (status, reply)
                break

    assert at_once(len(brokers) + 1, act)[-1] == call("GET", f"{meeting}/results")


with server(copies=2):
    for _ in range(10):
        check_closing()
    check_limits()
    check_corrections()
