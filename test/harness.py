"""Runs the built program for a script, and reaches its database by psql."""
import json
import os
import subprocess
import sys
import time
import urllib.request
from contextlib import contextmanager

TOKEN = "a token for this script alone"
OPENER = urllib.request.build_opener(urllib.request.ProxyHandler({}))


def sql(statement):
    command = ["psql", "-XqAt", "-c", statement, os.environ["DATABASE_URL"]]
    return subprocess.check_output(command, text=True).strip()


def call(method, path, body=None):
    headers = {"authorization": f"Bearer {TOKEN}", "content-type": "application/json"}
    data = body and json.dumps(body).encode()
    request = urllib.request.Request(os.environ["URL"] + path, data, headers, method=method)
    with OPENER.open(request) as reply:
        return json.loads(reply.read() or "null")


def wait_until(is_done):
    for _ in range(1200):
        if is_done():
            return
        time.sleep(0.05)
    sys.exit(f"gave up waiting for {is_done.__name__}")


def is_up():
    try:
        return call("GET", "/meetings")
    except OSError:
        return False


def has_disconnected():
    return "1" == sql("""
        select count(*) from pg_stat_activity
        where datname = current_database() and backend_type = 'client backend'""")


@contextmanager
def server(*runner, **settings):
    """Postgres is only sure to report what a connection has read once that has ended."""
    env = {**os.environ, "ADMIN_TOKEN": TOKEN, **settings}
    process = subprocess.Popen([*runner, os.environ["PROGRAM"]], env=env)
    try:
        wait_until(is_up)
        yield
    finally:
        process.terminate()
        process.wait()
    wait_until(has_disconnected)


def add_meeting(brokers, resolutions=100):
    """Adds a meeting of new brokers with 500 shares each, and returns its id. This is much quicker
    than the routes, and can go beyond their limits."""
    return int(sql(f"""
        with broker as (
          insert into account (name, role) select 'Ash', 'broker' from generate_series(1, {brokers})
          returning id
        ), added as (
          insert into meeting (name) values ('AGM') returning id
        ), agenda as (
          insert into resolution (meeting_id, number, title, threshold)
          select id, number, 'Item', 'majority' from added, generate_series(1, {resolutions}) number
        ), register as (
          insert into holding (meeting_id, broker_id, entitlement)
          select added.id, broker.id, 500 from added, broker
        )
        select id from added"""))


def save_counts(meeting, in_favor, held=0, overstruck=0):
    """Gives each of a meeting's brokers this count on every resolution, without its forms."""
    sql(f"""
        insert into stored_position (holding_id, resolution, in_favor, against, abstain, held, unvoted, overstruck)
        select id, number, {in_favor}, 0, 0, {held}, entitlement - {in_favor}, {overstruck}
        from holding join resolution using (meeting_id) where meeting_id = {meeting}
        order by id, number""")
