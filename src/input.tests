// A write is refused unless all of its body and its query is used.
import keys
import server/scenarios
import server/test_db
import ./scenes { inspector, lone_desk, with_server }

with scenarios, keys.Keys, keys.KeyChecks = scenes.server_keys()

test "a withdrawal, a replacement or a closing isn't carried out with part of it ignored" {
  with_server(() => {
    ann = lone_desk()
    _ = ann.add("A", `{"resolution":1,"for":600},{"resolution":2,"for":600}`)
    withdrawal = "{ann.path}/proxies/1/withdraw"
    expect ann.client.post(withdrawal, `{"resolution": 2}`).status() == 400
    expect ann.client.post(withdrawal, "nonsense").status() == 400
    expect ann.client.post("{withdrawal}?resolution=2", "").status() == 400
    replacement = `{"kind":"replacement","reference":"B","lines":[{"resolution":1,"against":40}]}`
    expect ann.client.post("{ann.path}/proxies?replaces=1", replacement).status() == 400
    expect inspector().post("{ann.meeting}/close", `{"resolution": 1}`).status() == 400

    expect ann.get("/proxies").int_at("items.size") == 1
    for resolution in 1..=2 {
      expect ann.position(resolution) == "600/0/0, 0 held, 400 unvoted"
    }

    expect inspector().get("{ann.meeting}/results").json_at("is_open") == "true"
    expect ann.client.post(withdrawal, "").status() == 200
    expect inspector().post("{ann.meeting}/close", `{}`).status() == 204
  })
}

test "nor is a ruling's withdrawal, or a request for a token" {
  with_server(() => {
    ann = lone_desk()
    _ = ann.add("A", `{"resolution":1,"for":700}`)
    _ = ann.add("B", `{"resolution":1,"against":500}`)
    _ = ann.used_by(inspector()).strike(2, 1, `{"against":200}`)
    expect inspector().post("{ann.path}/rulings/1/withdraw", `{"against": 100}`).status() == 400
    expect inspector().post("/accounts/2/token", `{"days": 1}`).status() == 400

    // Ann reads this with her first token, which is the only one on record.
    expect ann.position(1) == "700/300/0, 0 held, 0 unvoted"
    expect inspector().get("/accounts/2/tokens").int_at("items.size") == 1
  })
}

// Returns the body with something added that means nothing, in each way: a field in each of its
// objects, or more JSON around it.
fn with_extras(body: Str) -> List<Text> {
  var bodies: List<Text> = ["{body}{body}", "[{body}]", "nonsense", "null", " "]
  for at, byte in body.bytes {
    if byte != '{' { continue }
    comma = if body[at + 1] == '}' { "" } else { "," }
    bodies.push("{body[..=at]}\"extra\":null{comma}{body[at + 1..]}")
  }

  bodies
}

// Returns every row of the service's own tables. The library's begin with st_.
fn saved_rows() -> List<List<Text?>> {
  test_db.rows("""
    select query_to_xml(format('select * from %I', tablename), false, false, '')::text
    from pg_tables where schemaname = 'public' and tablename !~ '^st_' order by tablename
    """)
}

// A route that's added later fails this until it's among the writes.
test "every write gets 400 and changes nothing if there's anything more in its body or its query" {
  set_time_limit(120s)
  with_server(() => {
    scenes.prepare_for_writes()
    for (method, pattern) in scenarios.served_routes() {
      paths = scenarios.fill_in_path(pattern, ["1", "2", "4"])
      is_listed = scenes.writes.any(write => write.0 == method and paths.has(write.1))
      expect (pattern, is_listed) == (pattern, method != "GET")
    }

    for (method, path, body) in scenes.writes {
      before = saved_rows()
      for query in ["resolution=2", "limit=1", "extra", "=1"] {
        target = "{path}?{query}"
        expect (target, inspector().call(method, target, body).status()) == (target, 400)
      }

      for sent in with_extras(body) {
        expect (path, sent, inspector().call(method, path, sent).status()) == (path, sent, 400)
      }

      expect saved_rows() == before
      expect inspector().call(method, path, body).status() is 200..=204
      expect saved_rows() != before
    }
  })
}

test "a caller who isn't let in is told that first, and a read still ignores what it doesn't use" {
  with_server(() => {
    (ann, bo) = (lone_desk(), scenes.add_broker("bo").client)
    _ = ann.add("A", `{"resolution":1,"for":600}`)
    (query, body) = each(("?resolution=2", ""), ("", `{"resolution":2}`))
    withdrawal = "{ann.path}/proxies/1/withdraw{query}"
    expect scenarios.anonymous().post(withdrawal, body).status() == 401
    expect bo.post(withdrawal, body).status() == 404
    expect ann.client.post("{ann.path}/rulings/1/withdraw{query}", body).status() == 403
    expect ann.client.post("{ann.meeting}/close{query}", body).status() == 403

    for path in [ann.path, "{ann.path}/proxies", "{ann.meeting}/results"] {
      expect inspector().call("GET", "{path}{query}", body).body == inspector().get(path).body
    }
  })
}

test "a write with a query doesn't use up its idempotency key, or get the key's first reply" {
  with_server(() => {
    ann = lone_desk()
    keyed = ann.client.with_header("idempotency-key", "k")
    form = `{"kind":"additional","reference":"A","lines":[{"resolution":1,"for":600}]}`
    replies = ["?x=1", "", "", "?x=1"].map(query => keyed.post("{ann.path}/proxies{query}", form))
    expect replies.map(reply => reply.status()) == [400, 201, 201, 400]
    expect replies[1].int_at("number") == 1 and replies[2].int_at("number") == 1
    expect ann.get("/proxies").int_at("items.size") == 1
  })
}

test "spaces in an empty object, or a question mark with nothing after it, aren't refused" {
  with_server(() => {
    expect inspector().post("{lone_desk().meeting}/close?", "\{ }\n").status() == 204
  })
}
