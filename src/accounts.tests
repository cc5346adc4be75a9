import keys
import tasks
import server/scenarios { wait }
import ./scenes { add_broker, inspector, open_meeting, with_server }

with scenarios, keys.Keys, keys.KeyChecks = scenes.server_keys()

test "a form that's still arriving when its token is replaced isn't counted" {
  with_server(() => {
    ann = add_broker("ann")
    desk = ann.desk(open_meeting([ann]))
    thief = desk.used_by(ann.client.with_slow_body(1s))
    statuses = tasks.map_index(2, i => {
      if i == 0 {
        return thief.add("A", `{"resolution":1,"against":1000}`).status()
      }

      wait(500ms)
      inspector().post("/accounts/{ann.id}/token", "").status()
    })

    expect statuses == [401, 201]
    expect desk.used_by(inspector()).position(1) == "0/0/0, 0 held, 1000 unvoted"
  })
}
