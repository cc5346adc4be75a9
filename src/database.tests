// Sends the database what no route should, to see that it keeps its rules by itself.
import keys
import sql
import server/scenarios
import server/test_db
import ./main as service
import ./scenes { Desk, inspector, lone_desk, result_of, with_server }

with scenarios, keys.Keys, keys.KeyChecks = scenes.server_keys()

// Returns the desk of a broker with one of everything, whose book is number 1. Its proxy 2 is a
// legal proxy that has been voted on resolution 1.
fn full_book() -> Desk {
  ann = lone_desk()
  _ = ann.add("A", `{"resolution":1,"for":900}`)
  _ = ann.pass("B", `{"resolution":1,"shares":200},{"resolution":2,"shares":200}`)
  expect ann.used_by(inspector()).ballot(2, `{"resolution":1,"against":200}`).status() == 200
  expect ann.used_by(inspector()).strike(1, 1, `{"for":50}`).status() == 201
  ann
}

// Runs the statements in one transaction, and returns "committed", or else why it was refused.
fn outcome_of(statements: List<sql.Statement>) -> Text {
  with db.Pool = db.new_pool(), db.Db = test_db.of_scene() {
    db.transaction(tx => {
      for statement in statements { tx.execute(statement) }
    }) catch e {
      return "{e.detail()}"
    }
  }

  "committed"
}

fn broke(rule: Str) -> Text { "it broke the rule {rule}" }

// This stands in for `ledger.recount`.
fn save_count() -> sql.Statement { "update stored_position set held = held" }

fn withdraw_all() -> sql.Statement { "update proxy set withdrawn_by = 2, withdrawn_at = now()" }

fn add_proxy() -> sql.Statement {
  """
    insert into proxy (holding_id, number, reference, kind, filed_by)
    values (1, 3, 'C', 'additional', 2)
    """
}

fn add_line() -> sql.Statement { "insert into line values (1, 1, 2, 5, 0, 0)" }
fn add_ballot() -> sql.Statement { "insert into ballot values (1, 2, 2, 5, 0, 0, 1)" }
fn change_ballot() -> sql.Statement { "update ballot set against = 0" }

test "no change to a book is committed unless its count is saved afterward" {
  with_server(() => {
    ann = full_book()
    changes: List<sql.Statement> = [
      add_proxy(),
      withdraw_all(),
      add_line(),
      "update line set abstain = 1 where proxy = 1",
      add_ballot(),
      change_ballot(),
      "insert into ruling values (1, 2, 1, 1, 5, 0, 0, 0, 'On loan', 1)",
      "update ruling set withdrawn_by = 1, withdrawn_at = now()",
      "update holding set entitlement = 1000",
    ]

    for change in changes {
      expect outcome_of([change]) == broke("book_is_counted")
      expect outcome_of([save_count(), change]) == broke("book_is_counted")
    }

    expect outcome_of(["delete from stored_position"]) == broke("book_is_counted")
    expect ann.position(1) == "800/200/0, 50 held, 0 unvoted"
    expect outcome_of(changes + [save_count()]) == "committed"
  })
}

test "saving one book's count doesn't cover a change to another" {
  with_server(() => {
    _ = full_book()
    _ = lone_desk().add("A", `{"resolution":1,"for":1}`)
    expect outcome_of([add_line(), "update stored_position set held = held where holding_id = 2"])
      == broke("book_is_counted")
  })
}

// A new table has to be given the triggers, or listed here as one that no count is worked out from.
test "every table of a book's notes its changes" {
  with_server(() => {
    unwatched = test_db.rows("""
      select table_name::text from information_schema.columns where column_name = 'holding_id'
      except select event_object_table::text from information_schema.triggers
      where trigger_name = 'changed'
      """)
    expect unwatched == [[some("uncounted_book")]]
  })
}

test "a count that's saved has to add up to the entitlement" {
  with_server(() => {
    _ = full_book()
    mismatch = broke("position_matches_entitlement")
    expect outcome_of(["update stored_position set against = against + 1"]) == mismatch

    // Nor can the entitlement be lowered beneath a count, whether or not that's saved again.
    lowered = [set_entitlement(999), record_change(2, 1000, 999)]
    expect outcome_of(lowered + [save_count()]) == mismatch
    expect outcome_of(lowered) == mismatch
  })
}

fn set_entitlement(shares: Int) -> sql.Statement { "update holding set entitlement = {shares}" }

fn record_change(broker: Int, old_shares: Int, shares: Int) -> sql.Statement {
  """
    insert into register_change (meeting_id, broker_id, old_shares, shares, changed_by)
    values (1, {broker}, {old_shares}, {shares}, 1)
    """
}

// Changes Ann's entitlement and saves her count, in a meeting where she has voted nothing.
fn changed_to(shares: Int) -> List<sql.Statement> {
  [set_entitlement(shares), "update stored_position set unvoted = {shares}"]
}

test "an entitlement only changes with a record of both figures, and the record stays" {
  with_server(() => {
    _ = lone_desk().add("A", `{"resolution":1}`)
    unrecorded = broke("new_entitlement_is_recorded")
    expect outcome_of(changed_to(1200)) == unrecorded
    expect outcome_of(changed_to(1200) + [record_change(2, 999, 1200)]) == unrecorded
    expect outcome_of(changed_to(1200) + [record_change(2, 1000, 1201)]) == unrecorded
    expect outcome_of(changed_to(1200) + [record_change(2, 1000, 1200)]) == "committed"

    // An earlier record doesn't cover the same change when it's made again.
    expect outcome_of(changed_to(1000) + [record_change(2, 1200, 1000)]) == "committed"
    expect outcome_of(changed_to(1200)) == unrecorded

    expect outcome_of(["update register_change set changed_by = 2"])
      == broke("register_change_is_final")
    expect outcome_of(["delete from register_change"]) == broke("register_change_is_kept")
  })
}

test "once a meeting exists, a broker is only added with a record, and is never taken off" {
  with_server(() => {
    _ = lone_desk()
    _ = scenes.add_broker("bo")
    expect outcome_of(["delete from holding"]) == broke("broker_stays_on_register")
    expect outcome_of(["update holding set broker_id = 3"]) == broke("new_entitlement_is_recorded")

    add_bo: sql.Statement =
      "insert into holding (meeting_id, broker_id, entitlement) values (1, 3, 50)"
    expect outcome_of([add_bo]) == broke("new_broker_is_recorded")
    expect outcome_of([add_bo, record_change(3, 0, 51)]) == broke("new_broker_is_recorded")
    expect outcome_of([add_bo, record_change(3, 0, 50)]) == "committed"
  })
}

test "no form is taken once the polls have closed, and they stay closed" {
  with_server(() => {
    scenes.close_polls(full_book().meeting)
    expect outcome_of([add_proxy(), save_count()]) == broke("proxy_needs_open_polls")
    expect outcome_of([add_ballot(), save_count()]) == broke("ballot_needs_open_polls")
    expect outcome_of([change_ballot(), save_count()]) == broke("new_ballot_needs_open_polls")
    expect outcome_of([withdraw_all(), save_count()]) == broke("late_withdrawal_needs_inspector")
    expect outcome_of(["update meeting set closed_at = null"]) == broke("closing_is_final")
  })
}

test "a meeting's quorum and a resolution's basis can't be changed" {
  with_server(() => {
    _ = lone_desk()
    expect outcome_of(["update meeting set quorum = 'majority'"]) == broke("quorum_is_final")
    expect outcome_of(["update resolution set basis = 'counted'"]) == broke("basis_is_final")
  })
}

fn add_correction(kind: Str, replaces: Int) -> sql.Statement {
  """
    insert into proxy (holding_id, number, reference, kind, replaces, filed_by)
    values (1, 3, 'C', {kind}, {replaces}, 2)
    """
}

test "only a replacement names a form, and that's an earlier one in its book" {
  with_server(() => {
    _ = full_book()
    for change in [
      add_correction("additional", 1),
      add_correction("replacement", 3),
      add_correction("replacement", 0),
    ] {
      expect outcome_of([change, save_count()]).contains("replaces")
    }

    expect outcome_of([add_correction("replacement", 1), save_count()]) == "committed"
  })
}

test "closing one meeting leaves the others open" {
  with_server(() => {
    _ = full_book()
    scenes.close_polls(lone_desk().meeting)
    changes = [add_proxy(), add_ballot(), change_ballot(), withdraw_all(), save_count()]
    expect outcome_of(changes) == "committed"
  })
}

test "a ruling can't be enlarged, or brought back once it's withdrawn" {
  with_server(() => {
    expect full_book().used_by(inspector()).withdraw_ruling(1).status() == 200
    changes: List<sql.Statement> = [
      "update ruling set in_favor = 500",
      "update ruling set proxy = 2",
      "update ruling set withdrawn_by = null, withdrawn_at = null",
    ]

    for change in changes {
      expect outcome_of([change, save_count()]) == broke("ruling_is_only_withdrawn")
    }
  })
}

test "the admin's account can't be given a second token" {
  with_server(() => {
    expect outcome_of(["update account set token_hash = 'a' where id = 1"])
      == broke("admin_has_no_stored_token")
  })
}

fn record_token(account: Int, issued_by: Int) -> sql.Statement {
  "insert into issued_token (account_id, token_hash, issued_by) values ({account}, 'a', {issued_by})"
}

fn set_token(account: Int) -> sql.Statement {
  "update account set token_hash = 'a' where id = {account}"
}

test "no token is saved without a record of who took it, and the record stays" {
  with_server(() => {
    _ = scenes.add_broker("ann")
    expect outcome_of([set_token(2)]) == broke("new_token_is_recorded")
    expect outcome_of([
      "insert into account (name, role, token_hash) values ('Eve', 'inspector', 'a')",
    ]) == broke("new_account_has_no_token")
    expect outcome_of([set_token(2), record_token(2, issued_by: 1)]) == "committed"
    expect outcome_of(["update issued_token set issued_by = 2"]) == broke("token_record_is_final")
    expect outcome_of(["delete from issued_token"]) == broke("token_record_is_kept")
  })
}

test "an inspector's token can't be recorded as taken by a colleague" {
  with_server(() => {
    (taker, owner) = (scenes.add_deputy("di"), scenes.add_deputy("eve"))
    expect outcome_of([set_token(owner.id), record_token(owner.id, issued_by: taker.id)])
      == broke("colleagues_token_needs_admin")
  })
}

// The migrations before "add_overstruck".
const old_steps = Migrations.steps[..25]

// A meeting, as it was saved before the counts had overstruck shares. The broker has 1,000
// shares. Its proxy 2 is a replacement, 3 is a legal proxy, and 4 is a withdrawn replacement.
const old_meeting: Sql = """
  do $$ begin
  insert into account (name, role) values ('ann', 'broker');
  insert into meeting (name) values ('AGM');
  insert into resolution select 1, number, 'Item', 'majority' from generate_series(1, 4) number;
  insert into holding (meeting_id, broker_id, entitlement) values (1, 2, 1000);
  insert into proxy (holding_id, number, reference, kind, attendee, filed_by, withdrawn_at) values
    (1, 1, 'A', 'additional', null, 2, null), (1, 2, 'B', 'replacement', null, 2, null),
    (1, 3, 'C', 'legal', 'Cy', 2, null), (1, 4, 'D', 'replacement', null, 2, now());
  insert into line values
    (1, 1, 1, 600, 400, 0, 0), (1, 4, 1, 300, 0, 0, 0),
    (1, 1, 2, 1200, 0, 0, 0), (1, 2, 2, 100, 0, 0, 0),
    (1, 1, 3, 0, 150, 0, 0), (1, 3, 3, 0, 0, 0, 900),
    (1, 1, 4, 1200, 0, 0, 0);
  insert into ruling values
    (1, 1, 1, 1, 100, 0, 0, 0, 'On loan', 1), (1, 2, 1, 1, 200, 0, 0, 0, 'On loan', 1),
    (1, 3, 1, 2, 200, 0, 0, 0, 'On loan', 1), (1, 4, 3, 3, 0, 0, 0, 300, 'On loan', 1),
    (1, 5, 1, 4, 100, 0, 0, 0, 'On loan', 1), (1, 6, 2, 2, 50, 0, 0, 0, 'On loan', 1);
  update ruling set withdrawn_by = 1, withdrawn_at = now() where number = 6;
  insert into stored_position values
    (1, 1, 300, 400, 0, 0, 300), (1, 2, 100, 0, 0, 0, 900),
    (1, 3, 0, 150, 0, 0, 850), (1, 4, 1000, 0, 0, 100, 0);
  end $$
  """

test "a meeting that an older build saved shows its overstruck shares" {
  test_db.run(
    service.main,
    old_steps,
    inserts: [old_meeting, "update meeting set closed_at = now()"],
    () => {
      results = inspector().get("/meetings/1/results")
      expect List.filled_by(4, at => results.int_at("resolutions.{at}.overstruck"))
        == [300, 0, 250, 0]
      expect result_of("/meetings/1", 1) == "300/400/0, 0 held, 300 unvoted: failing"

      // This counts the book afresh.
      expect inspector().put("/meetings/1/brokers/2/entitlement", `{"shares":1000}`).status() == 200
      expect inspector().get("/meetings/1/results").body == results.body
    },
  )
}

test "a meeting that an older build saved has the defaults" {
  test_db.run(service.main, old_steps, inserts: [old_meeting], () => {
    expect inspector().get("/meetings/1").text_at("quorum") == "none"
    expect inspector().get("/meetings/1").text_at("resolutions.0.basis") == "cast"
    expect scenes.quorum_of("/meetings/1") == "1000 of 1000 present, 0 needed: met, settled"
  })
}

test "a replacement that an older build saved is a plain one, and a saved form can be corrected" {
  test_db.run(service.main, old_steps, inserts: [old_meeting], () => {
    desk = Desk { client: inspector(), meeting: "/meetings/1", path: "/meetings/1/brokers/2" }
    expect not desk.get("/proxies").contains("replaces")
    expect desk.correct(1, "E", `{"resolution":2,"for":5}`).status() == 409
    expect desk.correct(1, "E", `{"resolution":1,"for":5}`).status() == 201
    expect desk.position(1) == "5/0/0, 0 held, 995 unvoted"
    expect desk.position(2) == "100/0/0, 0 held, 900 unvoted"
  })
}

test "a meeting that an older build saved has no register changes, until its next" {
  test_db.run(service.main, old_steps, inserts: [old_meeting], () => {
    path = "/meetings/1/register-changes"
    expect inspector().get(path).json_at("items") == "[]"
    expect inspector().put("/meetings/1/brokers/2/entitlement", `{"shares":900}`).status() == 200
    expect inspector().get(path).int_at("items.0.old_shares") == 1000

    // Neither its row nor this one says which transaction added it.
    _ = scenes.add_broker("bo")
    expect outcome_of(["insert into holding values (2, 1, 3, 50, null)"])
      == broke("new_broker_is_recorded")
    expect inspector().post("/meetings/1/brokers", `{"broker":3,"shares":50}`).status() == 201
    expect inspector().get(path).int_at("items.size") == 2
  })
}

test "an older build that's still serving can't save a count without its overstruck shares" {
  with_server(() => {
    _ = full_book()
    old_recount: sql.Statement = """
      insert into stored_position values (1, 1, 800, 200, 0, 50, 0)
      on conflict (holding_id, resolution) do update set held = excluded.held
      """
    expect outcome_of([old_recount]).contains("overstruck")
  })
}

test "a token that an older build issued still works, and has no record" {
  account: Sql =
    "insert into account values (2, 'Di', 'inspector', sha256('an-old-token-for-the-tests'))"
  test_db.run(service.main, old_steps, inserts: [account], () => {
    di = scenes.with_token("di", "an-old-token-for-the-tests")
    expect di.get("/accounts/2/tokens").json_at("items") == "[]"
    expect di.post("/accounts/2/token", "").status() == 201
    expect inspector().get("/accounts/2/tokens").int_at("items.0.issued_by") == 2
  })
}
