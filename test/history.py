#!/usr/bin/env python3
"""Checks that earlier meetings don't multiply the work of a request.

It goes by how many saved counts Postgres reads, which doesn't depend on the machine's speed.
"""
import json
import os
import subprocess
import sys
import time
import urllib.request
from contextlib import contextmanager

# With far fewer brokers, Postgres would use the index however a statement was written.
MEETINGS, BROKERS, RESOLUTIONS = 3, 1000, 100
SAVED = MEETINGS * BROKERS * RESOLUTIONS
TOKEN = "a token for this script alone"


def sql(statement):
    command = ["psql", "-XqAt", "-c", statement, os.environ["DATABASE_URL"]]
    return subprocess.check_output(command, text=True).strip()


def call(method, path, body=None):
    headers = {"authorization": f"Bearer {TOKEN}", "content-type": "application/json"}
    data = body and json.dumps(body).encode()
    request = urllib.request.Request(os.environ["URL"] + path, data, headers, method=method)
    with urllib.request.build_opener(urllib.request.ProxyHandler({})).open(request) as reply:
        return json.loads(reply.read() or "null")


def wait_until(is_done):
    for _ in range(1200):
        if is_done():
            return
        time.sleep(0.05)
    sys.exit(f"gave up waiting for {is_done.__name__}")


def is_up():
    try:
        return call("GET", "/meetings")
    except OSError:
        return False


def has_disconnected():
    return "1" == sql("""
        select count(*) from pg_stat_activity
        where datname = current_database() and backend_type = 'client backend'""")


@contextmanager
def server():
    """Postgres is only sure to report what a connection has read once that has ended."""
    process = subprocess.Popen([os.environ["PROGRAM"]], env={**os.environ, "ADMIN_TOKEN": TOKEN})
    try:
        wait_until(is_up)
        yield
    finally:
        process.terminate()
        process.wait()
    wait_until(has_disconnected)


def counts_read():
    return int(sql("""
        select seq_tup_read + idx_tup_fetch from pg_stat_user_tables
        where relname = 'stored_position'"""))


def check(method, path, body=None):
    """One pass over the saved counts is allowed, with some to spare for Postgres's planning."""
    before = counts_read()
    with server():
        reply = call(method, path, body)
    read = counts_read() - before
    assert read < 2 * SAVED, f"{method} {path} read {read} counts, and only {SAVED} are saved"
    return reply


with server():
    brokers = [call("POST", "/accounts", {"name": "Ash", "role": "broker"})["id"] for _ in range(BROKERS)]
    new_meeting = {
        "name": "AGM",
        "resolutions": [{"title": "Item"}] * RESOLUTIONS,
        "entitlements": [{"broker": id, "shares": 10} for id in brokers],
    }
    for _ in range(MEETINGS):
        meeting = f"/meetings/{call('POST', '/meetings', new_meeting)['id']}"

# This is much quicker than filing a form for each broker.
sql(f"""
    insert into stored_position (holding_id, resolution, in_favor, against, abstain, held, unvoted, overstruck)
    select id, resolution, 6, 4, 0, 0, 0, 0 from holding, generate_series(1, {RESOLUTIONS}) resolution
    order by id, resolution;
    analyze holding, stored_position""")
wait_until(has_disconnected)

results = check("GET", f"{meeting}/results")["resolutions"]
assert [each["counted"]["for"] for each in results] == [6 * BROKERS] * RESOLUTIONS

# These are the other ways to reach the saved counts. Every change to a book saves them as these do.
book = f"{meeting}/brokers/{brokers[0]}"
check("PUT", f"{book}/entitlement", {"shares": 5})
check("POST", f"{book}/proxies", {"kind": "additional", "reference": "A", "lines": [{"resolution": 1, "for": 7}]})
assert [each["held"] for each in check("GET", f"{meeting}/overvotes")["items"]] == [2]
assert check("GET", f"{meeting}/overstruck")["items"] == []
assert [each["present"] for each in check("GET", f"{meeting}/attendance")["items"][:2]] == [5, 10]
