// Tests of the whole service.
import server/scenarios { anonymous }
import ./scenes { add_broker, inspector, with_server }

with scenarios, Keys, KeyChecks = scenes.server_keys()

test "only inspectors hand out tokens, and a new token ends the last one" {
  with_server(() => {
    ann = add_broker("ann")
    path = "/accounts/{ann.id}/token"
    expect anonymous().post(path, "").status() == 401
    expect ann.client.post(path, "").status() == 403
    expect inspector().post(path, "").status() == 201
    expect ann.client.post(path, "").status() == 401
  })
}
