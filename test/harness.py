"""Runs the built program for a script, and reaches its database by psql."""
import http.client
import json
import os
import subprocess
import sys
import time
from concurrent.futures import ThreadPoolExecutor
from contextlib import closing, contextmanager

TOKEN = "a token for this script alone"

# Each copy of the program that's running has a port here.
ports = []


def sql(statement):
    command = ["psql", "-XqAt", "-c", statement, os.environ["DATABASE_URL"]]
    return subprocess.check_output(command, text=True).strip()


def send(method, path, body=None, copy=0):
    """Returns the reply's status and its JSON. Counting up in `copy` takes the copies in turn."""
    connection = http.client.HTTPConnection("127.0.0.1", ports[copy % len(ports)])
    headers = {"authorization": f"Bearer {TOKEN}", "content-type": "application/json"}
    with closing(connection):
        connection.request(method, path, body and json.dumps(body), headers)
        reply = connection.getresponse()
        return reply.status, json.loads(reply.read() or "null")


def call(method, path, body=None, status=200, copy=0):
    """Returns the JSON of a reply that has to have this status."""
    found, reply = send(method, path, body, copy)
    assert found == status, (method, path, found, str(reply)[:300])
    return reply


def at_once(count, action, workers=None):
    """Returns `action(n)` for each n below `count`. They all run together, or `workers` at a time."""
    with ThreadPoolExecutor(workers or count) as pool:
        return list(pool.map(action, range(count)))


def wait_until(is_done):
    for _ in range(1200):
        if is_done():
            return
        time.sleep(0.05)
    sys.exit(f"gave up waiting for {is_done.__name__}")


def is_up():
    try:
        return all(send("GET", "/meetings", copy=copy)[0] == 200 for copy in range(len(ports)))
    except OSError:
        return False


def has_disconnected():
    return "1" == sql("""
        select count(*) from pg_stat_activity
        where datname = current_database() and backend_type = 'client backend'""")


@contextmanager
def server(*runner, copies=1, **settings):
    """Runs copies of the program on one database. Afterward it waits for their connections to end,
    since Postgres is only then sure to report what they've read."""
    ports[:] = [int(os.environ["PORT"]) + copy for copy in range(copies)]
    command = [*runner, os.environ["PROGRAM"]]
    env = {**os.environ, "ADMIN_TOKEN": TOKEN, **settings}
    processes = [subprocess.Popen(command, env={**env, "PORT": str(port)}) for port in ports]
    try:
        wait_until(is_up)
        yield
    finally:
        for process in processes:
            process.terminate()
            process.wait()
    wait_until(has_disconnected)


def add_meeting(brokers, resolutions=100):
    """Adds a meeting of new brokers with 500 shares each, and returns its id. This is much quicker
    than the routes, and can go beyond their limits."""
    return int(sql(f"""
        with broker as (
          insert into account (name, role) select 'Ash', 'broker' from generate_series(1, {brokers})
          returning id
        ), added as (
          insert into meeting (name) values ('AGM') returning id
        ), agenda as (
          insert into resolution (meeting_id, number, title, threshold)
          select id, number, 'Item', 'majority' from added, generate_series(1, {resolutions}) number
        ), register as (
          insert into holding (meeting_id, broker_id, entitlement)
          select added.id, broker.id, 500 from added, broker
        )
        select id from added"""))


def save_counts(meeting, in_favor, against=0, held=0, overstruck=0):
    """Gives each of a meeting's brokers this count on every resolution, without its forms."""
    sql(f"""
        insert into stored_position (holding_id, resolution, in_favor, against, abstain, held, unvoted, overstruck)
        select id, number, {in_favor}, {against}, 0, {held}, entitlement - {in_favor + against}, {overstruck}
        from holding join resolution using (meeting_id) where meeting_id = {meeting}
        order by id, number""")
