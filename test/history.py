#!/usr/bin/env python3
"""Checks that earlier meetings don't multiply the work of a request.

It goes by how many saved counts Postgres reads, which doesn't depend on the machine's speed.
"""
from harness import call, has_disconnected, server, sql, wait_until

# With far fewer brokers, Postgres would use the index however a statement was written.
MEETINGS, BROKERS, RESOLUTIONS = 3, 1000, 100
SAVED = MEETINGS * BROKERS * RESOLUTIONS


def counts_read():
    return int(sql("""
        select seq_tup_read + idx_tup_fetch from pg_stat_user_tables
        where relname = 'stored_position'"""))


def check(method, path, body=None):
    """One pass over the saved counts is allowed, with some to spare for Postgres's planning."""
    before = counts_read()
    with server():
        reply = call(method, path, body)
    read = counts_read() - before
    assert read < 2 * SAVED, f"{method} {path} read {read} counts, and only {SAVED} are saved"
    return reply


with server():
    brokers = [call("POST", "/accounts", {"name": "Ash", "role": "broker"})["id"] for _ in range(BROKERS)]
    new_meeting = {
        "name": "AGM",
        "resolutions": [{"title": "Item"}] * RESOLUTIONS,
        "entitlements": [{"broker": id, "shares": 10} for id in brokers],
    }
    for _ in range(MEETINGS):
        meeting = f"/meetings/{call('POST', '/meetings', new_meeting)['id']}"

# This is much quicker than filing a form for each broker.
sql(f"""
    insert into stored_position (holding_id, resolution, in_favor, against, abstain, held, unvoted, overstruck)
    select id, resolution, 6, 4, 0, 0, 0, 0 from holding, generate_series(1, {RESOLUTIONS}) resolution
    order by id, resolution;
    analyze holding, stored_position""")
wait_until(has_disconnected)

results = check("GET", f"{meeting}/results")["resolutions"]
assert [each["counted"]["for"] for each in results] == [6 * BROKERS] * RESOLUTIONS

# These are the other ways to reach the saved counts. Every change to a book saves them as these do.
book = f"{meeting}/brokers/{brokers[0]}"
check("PUT", f"{book}/entitlement", {"shares": 5})
check("POST", f"{book}/proxies", {"kind": "additional", "reference": "A", "lines": [{"resolution": 1, "for": 7}]})
assert [each["held"] for each in check("GET", f"{meeting}/overvotes")["items"]] == [2]
assert check("GET", f"{meeting}/overstruck")["items"] == []
assert [each["present"] for each in check("GET", f"{meeting}/attendance")["items"][:2]] == [5, 10]
