import keys
import tasks
import server/scenarios
import ./scenes { add_broker, inspector, lone_desk, refusal, result_of, with_server }

with scenarios, keys.Keys, keys.KeyChecks = scenes.server_keys()

test "correcting an entitlement counts the broker's proxies again" {
  with_server(() => {
    ann = lone_desk()
    _ = ann.add("A", `{"resolution":1,"for":1200}`)
    expect ann.set_entitlement(1500).status() == 403

    expect ann.used_by(inspector()).set_entitlement(1500).int_at("entitlement") == 1500
    expect result_of(ann.meeting, 1) == "1200/0/0, 0 held, 300 unvoted: passing, settled"
    _ = ann.used_by(inspector()).set_entitlement(0)
    expect result_of(ann.meeting, 1) == "0/0/0, 1200 held, 0 unvoted: failing"
  })
}

test "a form that arrives during a correction is counted against the new entitlement" {
  with_server(() => {
    ann = lone_desk()
    _ = tasks.map_index(3, i => {
      if i == 1 { return ann.used_by(inspector()).set_entitlement(600) }
      ann.add("form {i}", `{"resolution":1,"for":400}`)
    })

    expect result_of(ann.meeting, 1) == "600/0/0, 200 held, 0 unvoted: passing, settled"
  })
}

test "a broker that was left off the register is added once" {
  with_server(() => {
    (meeting, bo) = (lone_desk().meeting, add_broker("bo"))
    body = json.encode(Entitlement { broker: bo.id, shares: 250 })
    expect bo.client.post("{meeting}/brokers", body).status() == 403
    expect inspector().post("/meetings/99/brokers", body).status() == 404
    expect inspector().post("{meeting}/brokers", body).status() == 201
    expect refusal(inspector().post("{meeting}/brokers", body)) == "409 duplicate"

    expect inspector().get("{meeting}/brokers").json_at("items.1") == body
    expect result_of(meeting, 1) == "0/0/0, 0 held, 1250 unvoted: failing"
  })
}
