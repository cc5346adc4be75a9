import json
import keys
import tasks
import server/scenarios { Reply, TestClient, anonymous, wait }
import ./scenes { Person, add_broker, add_deputy, inspector, lone_desk, open_meeting, with_server }

with scenarios, keys.Keys, keys.KeyChecks = scenes.server_keys()

test "only inspectors hand out tokens, and a new token ends the last one" {
  with_server(() => {
    ann = add_broker("ann")
    path = "/accounts/{ann.id}/token"
    expect anonymous().post(path, "").status() == 401
    expect ann.client.post(path, "").status() == 403
    expect inspector().post(path, "").status() == 201
    expect ann.client.post(path, "").status() == 401
  })
}

test "inspectors can look up a broker's id" {
  with_server(() => {
    expect add_broker("ann").client.get("/accounts").status() == 403
    expect inspector().get("/accounts").json_at("items.1")
      == `{"id":2,"name":"ann","role":"broker"}`
  })
}

test "a form that's still arriving when its token is replaced isn't counted" {
  with_server(() => {
    ann = add_broker("ann")
    desk = ann.desk(open_meeting([ann]))
    thief = desk.used_by(ann.client.with_slow_body(1s))
    statuses = tasks.map_index(2, i => {
      if i == 0 {
        return thief.add("A", `{"resolution":1,"against":1000}`).status()
      }

      wait(500ms)
      inspector().post("/accounts/{ann.id}/token", "").status()
    })

    expect statuses == [401, 201]
    expect desk.used_by(inspector()).position(1) == "0/0/0, 0 held, 1000 unvoted"
  })
}

test "no route saves anything for a token that's replaced while the request arrives" {
  with_server(() => {
    scenes.prepare_for_writes()
    for (method, path, body) in scenes.writes {
      thief = scenes.with_new_token("thief", 4).with_slow_body(1s)
      (reply, deputy) = tasks.all(
        () => thief.call(method, path, body),
        () => {
          wait(200ms)
          scenes.with_new_token("deputy", 4)
        },
      )

      expect (path, reply.status()) == (path, 401)
      expect deputy.call(method, path, body).status() is 200..=204
    }
  })
}

test "forms that are queued for a book aren't saved after their token's replacement has replied" {
  with_server(() => {
    ann = lone_desk()
    floor = ann.used_by(inspector())
    (statuses, counted) = tasks.all(
      () => tasks.map_index(6, i => ann.add("form {i}", `{"resolution":1,"for":1}`).status()),
      () => {
        _ = scenes.with_new_token("ann", 2)
        floor.get().int_at("resolutions.0.counted.for")
      },
    )

    expect statuses.count(status => status == 201) == counted
    expect statuses.count(status => status == 401) == 6 - counted
  })
}

test "the admin's token is a setting, so no request can replace it" {
  with_server(() => {
    reply = inspector().post("/accounts/1/token", "")
    expect reply.status() == 409 and reply.text_at("code") == "admin_token"
    expect inspector().post("/accounts/99/token", "").status() == 404
  })
}

fn new_account(caller: TestClient, role: Str) -> Reply {
  caller.post("/accounts", json.object().put("name", "Eve").put("role", role).finish())
}

fn take_token(caller: TestClient, account: Int) -> Reply {
  caller.post("/accounts/{account}/token", "")
}

test "only the admin adds an inspector, or takes a token for another" {
  with_server(() => {
    (x, y) = (add_deputy("x").client, add_deputy("y").client)
    expect take_token(x, 3).status() == 403
    expect new_account(x, "inspector").status() == 403
    expect y.get("/accounts").int_at("items.size") == 3

    expect scenes.refusal(take_token(x, 1)) == "409 admin_token"
    expect take_token(x, 99).status() == 404
    expect new_account(x, "broker").status() == 201
    expect take_token(x, 4).status() == 201
    expect take_token(x, 2).status() == 201
  })
}

// Returns who took each of an account's tokens.
fn issuers(account: Int) -> List<Int> {
  reply = inspector().get("/accounts/{account}/tokens")
  List.filled_by(reply.int_at("items.size"), at => reply.int_at("items.{at}.issued_by"))
}

test "inspectors can see who took each of an account's tokens, and when" {
  with_server(() => {
    (x, y) = (add_deputy("x").client, add_deputy("y").client)
    expect take_token(x, 3).status() == 403 and take_token(x, 1).status() == 409
    _ = new_account(x, "broker")
    _ = take_token(x, 4)
    _ = take_token(x, 2)
    wait(1h)
    broker = scenes.with_new_token("broker", 4)
    expect [1, 2, 3, 4].map(account => issuers(account)) == [[], [1, 2], [1], [2, 1]]

    first = y.get("/accounts/4/tokens?limit=1")
    expect first.text_at("items.0.issued_at").starts_with("2027-03-01T09:")
    second = y.get("/accounts/4/tokens?after={first.text_at("next")}")
    issued_at = second.text_at("items.0.issued_at")
    expect issued_at.starts_with("2027-03-01T10:")
    expect second.json_at("items") == "[\{\"issued_by\":1,\"issued_at\":\"{issued_at}\"}]"

    expect y.get("/accounts/99/tokens").status() == 404
    for account in 1..=4 {
      expect broker.get("/accounts/{account}/tokens").status() == 403
    }
  })
}

test "a request for a token that's repeated with its key gives a new one, and ends the first" {
  with_server(() => {
    _ = new_account(inspector(), "broker")
    keyed = inspector().with_header("idempotency-key", "k")
    tokens = List.filled_by(2, _ => take_token(keyed, 2).text_at("token"))
    expect tokens.map(token => scenes.with_token("ann", token).get("/meetings").status())
      == [401, 200]
    expect issuers(2) == [1, 1]
  })
}

test "tokens that are taken together are each recorded, and only the last on record works" {
  with_server(() => {
    takers = [inspector(), add_deputy("x").client, add_deputy("y").client]
    _ = new_account(inspector(), "broker")
    tokens = tasks.map_index(3, i => take_token(takers[i], 4).text_at("token"))
    recorded = issuers(4)
    expect recorded.sorted() == [1, 2, 3]
    for at, token in tokens {
      status = scenes.with_token("broker", token).get("/meetings").status()
      expect status == if recorded[2] == at + 1 { 200 } else { 401 }
    }
  })
}

fn everyone() -> List<Person> {
  [
    Person { id: 1, client: inspector() },
    add_deputy("x"),
    add_deputy("y"),
    add_broker("ann"),
    add_broker("bo"),
  ]
}

// There's a row for each caller above, and a column for each account.
const token_statuses = [
  [409, 201, 201, 201, 201],
  [409, 201, 403, 201, 201],
  [409, 403, 201, 201, 201],
  [403, 403, 403, 403, 403],
  [403, 403, 403, 403, 403],
]

test "each caller gets just the tokens that it may, and a refusal changes nothing" {
  with_server(() => {
    var people = everyone()
    for caller in 0..people.size {
      for owner in 0..people.size {
        var recorded = issuers(people[owner].id)
        reply = take_token(people[caller].client, people[owner].id)
        expect (caller, owner, reply.status()) == (caller, owner, token_statuses[caller][owner])

        is_issued = reply.status() == 201
        expect people[owner].client.get("/meetings").status() == if is_issued { 401 } else { 200 }
        if is_issued {
          people[owner].client = scenes.with_token("holder", reply.text_at("token"))
          recorded.push(people[caller].id)
        }

        expect issuers(people[owner].id) == recorded
      }
    }
  })
}

test "each caller adds just the accounts that it may" {
  with_server(() => {
    statuses = everyone().map(person => {
      Role.all.map(role => new_account(person.client, role.name).status())
    })

    expect statuses == [[201, 201], [201, 403], [201, 403], [403, 403], [403, 403]]
    expect inspector().get("/accounts").int_at("items.size") == 5 + 4
  })
}
