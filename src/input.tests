// A write is refused unless all of its body and its query is used.
import keys
import server/scenarios
import ./scenes { inspector, lone_desk, with_server }

with scenarios, keys.Keys, keys.KeyChecks = scenes.server_keys()

test "a withdrawal, a replacement or a closing isn't carried out with part of it ignored" {
  with_server(() => {
    ann = lone_desk()
    _ = ann.add("A", `{"resolution":1,"for":600},{"resolution":2,"for":600}`)
    withdrawal = "{ann.path}/proxies/1/withdraw"
    expect ann.client.post(withdrawal, `{"resolution": 2}`).status() == 400
    expect ann.client.post(withdrawal, "nonsense").status() == 400
    expect ann.client.post("{withdrawal}?resolution=2", "").status() == 400
    replacement = `{"kind":"replacement","reference":"B","lines":[{"resolution":1,"against":40}]}`
    expect ann.client.post("{ann.path}/proxies?replaces=1", replacement).status() == 400
    expect inspector().post("{ann.meeting}/close", `{"resolution": 1}`).status() == 400

    expect ann.get("/proxies").int_at("items.size") == 1
    for resolution in 1..=2 {
      expect ann.position(resolution) == "600/0/0, 0 held, 400 unvoted"
    }

    expect inspector().get("{ann.meeting}/results").json_at("is_open") == "true"
    expect ann.client.post(withdrawal, "").status() == 200
    expect inspector().post("{ann.meeting}/close", `{}`).status() == 204
  })
}

test "nor is a ruling's withdrawal, or a request for a token" {
  with_server(() => {
    ann = lone_desk()
    _ = ann.add("A", `{"resolution":1,"for":700}`)
    _ = ann.add("B", `{"resolution":1,"against":500}`)
    _ = ann.used_by(inspector()).strike(2, 1, `{"against":200}`)
    expect inspector().post("{ann.path}/rulings/1/withdraw", `{"against": 100}`).status() == 400
    expect inspector().post("/accounts/2/token", `{"days": 1}`).status() == 400

    // Ann reads this with her first token, which is the only one on record.
    expect ann.position(1) == "700/300/0, 0 held, 0 unvoted"
    expect inspector().get("/accounts/2/tokens").int_at("items.size") == 1
  })
}
