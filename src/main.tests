// Tests of the whole service.
import server/access_test { Customer }
import server/request_search
import server/scenarios
import server/test_db
import ./scenes { add_broker, inspector, lone_desk, open_meeting, result_of, with_server }

with scenarios, Keys, KeyChecks = scenes.server_keys()

test "whatever fails, a form that's sent again is counted once" {
  set_time_limit(5m)
  with_server(() => {
    ann = lone_desk()
    desk = ann.used_by(ann.client.with_header("idempotency-key", "k"))
    line = `{"resolution":1,"for":600}`
    _ = simulate(() => desk.add("A", line))
    expect desk.add("A", line).int_at("number") == 1
    expect result_of(ann.meeting, 1) == "600/0/0, 0 held, 400 unvoted: passing, settled"
  })
}

// Gives a broker a meeting of its own, with one of everything in its book.
fn set_up_broker(name: Str) -> Customer {
  broker = add_broker(name)
  desk = broker.desk(open_meeting([broker]))
  floor = desk.used_by(inspector())
  _ = desk.add("{name} 1", `{"resolution":1,"for":700,"against":100,"abstain":100}`)
  _ = desk.pass("{name} 2", `{"resolution":1,"shares":200}`)
  _ = floor.ballot(2, `{"resolution":1,"against":200}`)
  _ = floor.strike(1, 1, `{"for":5,"against":5,"abstain":5}`)
  _ = floor.strike(2, 1, `{"shares":10}`)
  _ = desk.correct(1, "{name} 3", `{"resolution":2,"for":100}`)
  _ = floor.set_entitlement(1000)
  _ = desk.get("/resolutions/1")

  // A second meeting gives the list a second page.
  _ = open_meeting([broker])
  _ = broker.client.get("/meetings?after={broker.client.get("/meetings?limit=1").text_at("next")}")

  deputy = scenes.add_deputy("{name} deputy")

  Customer {
    people: [broker.client],
    staff: [inspector(), deputy.client],
    staff_only: [
      "/accounts/*",
      "POST /meetings",
      "/meetings/:meeting/close",
      "/meetings/:meeting/results",
      "/meetings/:meeting/overvotes",
      "/meetings/:meeting/overstruck",
      "/meetings/:meeting/attendance",
      "/meetings/:meeting/register-changes",
      "/meetings/:meeting/brokers",
      "/meetings/:meeting/brokers/:broker/entitlement",
      "/meetings/:meeting/brokers/:broker/proxies/:number/ballot",
      "POST /meetings/:meeting/brokers/:broker/rulings/*",
    ],
    never_changes: [
      ([broker.client], "select * from meeting"),
      ([broker.client], "select * from holding"),
      ([broker.client], "select * from register_change"),
      ([broker.client], "select * from ballot"),
      ([broker.client], "select * from ruling"),
      ([deputy.client], "select * from account where role = 'inspector' and id <> {deputy.id}"),
    ],
  }
}

// The next test knows a leak by a name, so it can't judge the replies that are only numbers.
test "a broker can't reach the book of another in the same meeting" {
  with_server(() => {
    (ann, bo) = (add_broker("ann"), add_broker("bo"))
    desk = ann.desk(open_meeting([ann, bo]))
    _ = desk.add("A", `{"resolution":1,"for":900}`)
    for rest in ["", "/resolutions/1", "/proxies", "/proxies/1", "/rulings"] {
      expect desk.get(rest).status() == 200 and desk.used_by(bo.client).get(rest).status() == 404
    }

    expect desk.used_by(bo.client).withdraw(1).status() == 404
    expect bo.desk(desk.meeting).withdraw(1).status() == 404
    expect bo.desk(desk.meeting).position(1) == "0/0/0, 0 held, 1000 unvoted"
  })
}

// This finds each route by itself, including any that are added later.
test "each route keeps brokers apart" {
  set_time_limit(5m)
  access_test.run(with_server, set_up_broker, read_rows: test_db.rows)
}

test "no request gets a 500" (seed: request_search.Seed) {
  set_time_limit(5m)
  request_search.run(with_server, seed, set_up_broker)
}
