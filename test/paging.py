#!/usr/bin/env python3
"""Checks that each list's last pages are no more work than its first.

It goes by how many rows Postgres reads, which doesn't depend on the machine's speed.
"""
from harness import add_meeting, call, has_disconnected, save_counts, server, sql, wait_until

BROKERS, RESOLUTIONS = 5000, 100


def follow(path):
    """Returns all of a list's items, and the address of each page."""
    items, pages = [], [path]
    while True:
        page = call("GET", pages[-1])
        items += page["items"]
        if not page.get("next"):
            return items, pages
        pages.append(f"{path}&after={page['next']}")


def rows_read():
    return int(sql("""
        select (select sum(seq_tup_read) from pg_stat_user_tables)
          + (select sum(idx_tup_read) from pg_stat_user_indexes)"""))


def work_of(pages):
    before = rows_read()
    with server():
        for page in pages:
            call("GET", page)
    return rows_read() - before


def check(path):
    """Compares the last hundred pages with the first hundred, and returns the items. A page may
    read a thousand rows, so that a list can't pass by being slow throughout."""
    with server():
        items, pages = follow(path)
    assert len(pages) >= 500, f"{path} has too few pages to tell"
    early, late = work_of(pages[:100]), work_of(pages[-100:])
    assert late < 2 * early, f"{path} read {early} rows for its first pages, and {late} for its last"
    assert early < 100 * 1000, f"{path} read {early} rows for its first pages"
    return items


with server():
    id = add_meeting(BROKERS, RESOLUTIONS)
meeting = f"/meetings/{id}"

# No real count has both held and overstruck shares, but this fills both lists at once.
save_counts(id, in_favor=400, held=400, overstruck=100)
sql(f"""
    insert into meeting (name) select 'AGM' from generate_series(1, 5000);
    insert into issued_token (account_id, token_hash, issued_by) select 2, '', 1 from generate_series(1, 5000);
    insert into register_change (meeting_id, broker_id, old_shares, shares, changed_by)
    select meeting_id, broker_id, entitlement, entitlement, 1 from holding;
    insert into proxy (holding_id, number, reference, kind, filed_by)
    select id, number, number, 'additional', 1 from holding, generate_series(1, 1000) number where broker_id = 2;
    insert into line select holding_id, number, 1, 1, 0, 0 from proxy;
    insert into ruling select holding_id, number, number, 1, 1, 0, 0, 0, 'On loan', 1 from proxy;
    update stored_position set held = held where holding_id in (select holding_id from proxy)""")
sql("vacuum analyze account, issued_token, meeting, holding, register_change, proxy, ruling, stored_position")
wait_until(has_disconnected)

# Add any new list here.
for path, size in [
    ("/accounts", BROKERS + 1),
    ("/accounts/2/tokens", 5000),
    ("/meetings", 5001),
    (f"{meeting}/brokers", BROKERS),
    (f"{meeting}/register-changes", BROKERS),
    (f"{meeting}/brokers/2/proxies", 1000),
    (f"{meeting}/brokers/2/rulings", 1000),
]:
    assert len(check(f"{path}?limit={size // 500}")) == size

# Each of these items is worked out from a hundred counts.
assert len(check(f"{meeting}/attendance?limit=2")) == BROKERS

brokers = range(2, BROKERS + 2)
everywhere = [(broker, resolution) for broker in brokers for resolution in range(1, RESOLUTIONS + 1)]
for report, field, shares in [("overvotes", "held", 400), ("overstruck", "overstruck", 100)]:
    items = check(f"{meeting}/{report}?limit=100")
    assert [(each["broker"], each["resolution"]) for each in items] == everywhere
    assert all(each[field] == shares for each in items)
