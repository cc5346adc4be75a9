import keys
import server/scenarios
import ./scenes { add_broker, open_meeting, inspector, meeting_body, with_server }

with scenarios, Keys, keys.KeyChecks = scenes.server_keys()

test "an inspector sets up a meeting, and its resolutions are numbered in order" {
  with_server(() => {
    ann = add_broker("ann")
    body = meeting_body([(ann.id, 1000)]).replace(`"Item 2"`, `"Merger","threshold":"two_thirds"`)
    expect ann.client.post("/meetings", body).status() == 403
    expect inspector().post("/meetings", body).status() == 201

    shown = ann.client.get("/meetings/1")
    expect shown.json_at("resolutions.0") == `{"number":1,"title":"Item 1","threshold":"majority"}`
    expect shown.json_at("resolutions.1")
      == `{"number":2,"title":"Merger","threshold":"two_thirds"}`
  })
}

test "a meeting needs resolutions, and one entitlement for each of its brokers" {
  with_server(() => {
    ann = add_broker("ann").id
    bodies = [
      meeting_body([]),
      meeting_body([(ann, 5)], resolutions: 0),
      meeting_body([(ann, 5)], resolutions: 101),
      meeting_body([(ann, -1)]),
      meeting_body([(ann, 5), (ann, 6)]),
      meeting_body([(99, 5)]),
      meeting_body([(1, 5)]),  // This is the admin, who is an inspector.
    ]

    for body in bodies { expect inspector().post("/meetings", body).status() == 400 }
    expect inspector().get("/meetings").int_at("items.size") == 0
  })
}

test "a broker sees only the meetings whose register it's on" {
  with_server(() => {
    (ann, bo) = (add_broker("ann"), add_broker("bo"))
    meeting = open_meeting([ann])
    expect ann.client.get("/meetings").int_at("items.size") == 1
    expect bo.client.get("/meetings").int_at("items.size") == 0
    expect bo.client.get(meeting).status() == 404
    expect inspector().get(meeting).status() == 200
  })
}
