#!/usr/bin/env python3
"""Checks that earlier meetings don't multiply the work of a request.

It goes by how many saved counts Postgres reads, which doesn't depend on the machine's speed.
"""
from harness import add_meeting, call, has_disconnected, save_counts, server, sql, wait_until

# With far fewer brokers, Postgres would use the index however a statement was written.
MEETINGS, BROKERS, RESOLUTIONS = 3, 1000, 100
SAVED = MEETINGS * BROKERS * RESOLUTIONS


def counts_read():
    return int(sql("""
        select seq_tup_read + idx_tup_fetch from pg_stat_user_tables
        where relname = 'stored_position'"""))


def check(method, path, body=None, status=200):
    """One pass over the saved counts is allowed, with some to spare for Postgres's planning."""
    before = counts_read()
    with server():
        reply = call(method, path, body, status)
    read = counts_read() - before
    assert read < 2 * SAVED, f"{method} {path} read {read} counts, and only {SAVED} are saved"
    return reply


with server():
    for _ in range(MEETINGS):
        id = add_meeting(BROKERS, RESOLUTIONS)
        save_counts(id, in_favor=6, against=4)
    meeting = f"/meetings/{id}"
    first_broker = call("GET", f"{meeting}/brokers")["items"][0]["broker"]
sql("analyze holding, stored_position")
wait_until(has_disconnected)

results = check("GET", f"{meeting}/results")["resolutions"]
assert [each["counted"]["for"] for each in results] == [6 * BROKERS] * RESOLUTIONS

# These are the other ways to reach the saved counts. Every change to a book saves them as these do.
book = f"{meeting}/brokers/{first_broker}"
check("PUT", f"{book}/entitlement", {"shares": 5})
check("POST", f"{book}/proxies", {"kind": "additional", "reference": "A", "lines": [{"resolution": 1, "for": 7}]}, 201)
assert [each["held"] for each in check("GET", f"{meeting}/overvotes")["items"]] == [2]
assert check("GET", f"{meeting}/overstruck")["items"] == []
assert [each["present"] for each in check("GET", f"{meeting}/attendance")["items"][:2]] == [5, 10]
