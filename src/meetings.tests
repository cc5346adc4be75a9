import keys
import server/scenarios
import ./scenes { add_broker, inspector, with_server }

with scenarios, Keys, keys.KeyChecks = scenes.server_keys()

test "only an inspector sets up a meeting" {
  with_server(() => {
    expect add_broker("ann").client.post("/meetings", `{"name":"AGM"}`).status() == 403
    expect inspector().post("/meetings", `{"name":"AGM"}`).int_at("id") == 1
  })
}
