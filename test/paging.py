#!/usr/bin/env python3
"""Checks that a list's last pages are no more work than its first.

It goes by how many rows Postgres reads, which doesn't depend on the machine's speed.
"""
from harness import add_meeting, call, has_disconnected, save_counts, server, sql, wait_until

BROKERS, RESOLUTIONS = 5000, 100


def follow(path):
    """Returns all of a list's items, and the address of each page."""
    items, pages = [], [path]
    while True:
        page = call("GET", pages[-1])
        items += page["items"]
        if not page.get("next"):
            return items, pages
        pages.append(f"{path}&after={page['next']}")


def rows_read():
    return int(sql("""
        select (select sum(seq_tup_read) from pg_stat_user_tables)
          + (select sum(idx_tup_read) from pg_stat_user_indexes)"""))


def work_of(pages):
    before = rows_read()
    with server():
        for page in pages:
            call("GET", page)
    return rows_read() - before


def check(path):
    """Compares the last hundred pages with the first hundred, and returns the items."""
    with server():
        items, pages = follow(path)
    assert len(pages) >= 500, f"{path} has too few pages to tell"
    early, late = work_of(pages[:100]), work_of(pages[-100:])
    assert late < 2 * early, f"{path} read {early} rows for its first pages, and {late} for its last"
    assert early < 100 * 1000, f"{path} read {early} rows for its first pages"
    return items


with server():
    id = add_meeting(BROKERS, RESOLUTIONS)
meeting = f"/meetings/{id}"

# No real count has both held and overstruck shares, but this fills both lists at once.
save_counts(id, in_favor=400, held=400, overstruck=100)
sql("vacuum analyze holding, stored_position")
wait_until(has_disconnected)

brokers = range(2, BROKERS + 2)
everywhere = [(broker, resolution) for broker in brokers for resolution in range(1, RESOLUTIONS + 1)]
for report, field, shares in [("overvotes", "held", 400), ("overstruck", "overstruck", 100)]:
    items = check(f"{meeting}/{report}?limit=100")
    assert [(each["broker"], each["resolution"]) for each in items] == everywhere
    assert all(each[field] == shares for each in items)
