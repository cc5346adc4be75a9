import keys
import tasks
import server/scenarios
import ./scenes {
  AgendaItem, add_broker, inspector, lone_desk, meeting_body, open_meeting, plain_agenda, refusal,
  result_of, with_server,
}

with scenarios, Keys, keys.KeyChecks = scenes.server_keys()

test "an inspector sets up a meeting, and its resolutions are numbered in order" {
  with_server(() => {
    ann = add_broker("ann")
    merger = AgendaItem { title: "Merger", threshold: "two_thirds", basis: "register" }
    body = meeting_body([(ann.id, 1000)], [AgendaItem { title: "Item 1" }, merger])
    expect ann.client.post("/meetings", body).status() == 403
    expect inspector().post("/meetings", body).status() == 201

    shown = ann.client.get("/meetings/1")
    expect shown.json_at("resolutions.0")
      == `{"number":1,"title":"Item 1","threshold":"majority","basis":"cast"}`
    expect shown.json_at("resolutions.1")
      == `{"number":2,"title":"Merger","threshold":"two_thirds","basis":"register"}`
  })
}

test "a meeting's quorum is shown to its brokers, and is none unless it's given" {
  with_server(() => {
    ann = add_broker("ann")
    expect ann.client.get(open_meeting([ann])).text_at("quorum") == "none"
    for quorum in ["none", "one_third", "majority"] {
      body = meeting_body([(ann.id, 5)], quorum: quorum)
      id = inspector().post("/meetings", body).int_at("id")
      expect ann.client.get("/meetings/{id}").text_at("quorum") == quorum
    }
  })
}

test "a meeting with an unknown quorum or basis isn't added" {
  with_server(() => {
    entitlements = [(add_broker("ann").id, 5)]
    for quorum in ["half", "no_quorum", "two_thirds", ""] {
      expect inspector().post("/meetings", meeting_body(entitlements, quorum: quorum)).status()
        == 400
    }

    unknown_basis = meeting_body(entitlements, [AgendaItem {}, AgendaItem { basis: "all" }])
    expect inspector().post("/meetings", unknown_basis).status() == 400
    expect inspector().get("/meetings").int_at("items.size") == 0
  })
}

test "a meeting needs resolutions, and one entitlement for each of its brokers" {
  with_server(() => {
    ann = add_broker("ann").id
    bodies = [
      meeting_body([]),
      meeting_body([(ann, 5)], plain_agenda(0)),
      meeting_body([(ann, 5)], plain_agenda(101)),
      meeting_body([(ann, -1)]),
      meeting_body([(ann, 5), (ann, 6)]),
      meeting_body([(99, 5)]),
      meeting_body([(1, 5)]),  // This is the admin, who is an inspector.
    ]

    for body in bodies { expect inspector().post("/meetings", body).status() == 400 }
    expect inspector().get("/meetings").int_at("items.size") == 0
  })
}

test "a broker sees only the meetings whose register it's on" {
  with_server(() => {
    (ann, bo) = (add_broker("ann"), add_broker("bo"))
    meeting = open_meeting([ann])
    expect ann.client.get("/meetings").int_at("items.size") == 1
    expect bo.client.get("/meetings").int_at("items.size") == 0
    expect bo.client.get(meeting).status() == 404
    expect inspector().get(meeting).status() == 200
  })
}

test "closing the polls stops the brokers, and their unvoted shares are no longer outstanding" {
  with_server(() => {
    ann = lone_desk()
    _ = ann.add("A", `{"resolution":1,"for":10}`)
    expect ann.client.post("{ann.meeting}/close", "").status() == 403
    expect result_of(ann.meeting, 1) == "10/0/0, 0 held, 990 unvoted: passing"

    scenes.close_polls(ann.meeting)
    closed_at = ann.client.get(ann.meeting).text_at("closed_at")
    expect result_of(ann.meeting, 1) == "10/0/0, 0 held, 990 unvoted: passing, settled"
    expect refusal(ann.add("B", `{"resolution":1}`)) == "409 closed"
    expect refusal(ann.used_by(inspector()).add("B", `{"resolution":1}`)) == "409 closed"
    expect refusal(ann.withdraw(1)) == "409 closed"

    // An inspector can still throw out a form that proves to be invalid.
    expect ann.used_by(inspector()).withdraw(1).status() == 200
    scenes.close_polls(ann.meeting)
    expect ann.client.get(ann.meeting).text_at("closed_at") == closed_at
  })
}

test "a form that races the closing is in the closing result, or is refused" {
  with_server(() => {
    ann = lone_desk()
    seen = tasks.map_index(5, i => {
      if i != 2 {
        return ann.add("form {i}", `{"resolution":1,"for":1}`).status()
      }

      scenes.close_polls(ann.meeting)
      inspector().get("{ann.meeting}/results").int_at("resolutions.0.counted.for")
    })

    (counted, statuses) = (seen[2], seen[..2] + seen[3..])
    expect statuses.count(status => status == 201) == counted
    expect statuses.count(status => status == 409) == 4 - counted
  })
}

test "a meeting's quorum isn't in the list, or shown to a broker that isn't on its register" {
  with_server(() => {
    (ann, bo) = (add_broker("ann"), add_broker("bo"))
    meeting = open_meeting([ann], quorum: "one_third")
    expect ann.client.get("/meetings").json_at("items") == `[{"id":1,"name":"AGM"}]`
    expect ann.client.get(meeting).text_at("quorum") == "one_third"
    expect bo.client.get(meeting).status() == 404
  })
}

test "each of a meeting's lists checks the caller, then the meeting, and then `after`" {
  with_server(() => {
    ann = lone_desk()
    for list in ["brokers", "register-changes", "overvotes", "overstruck", "attendance"] {
      expect inspector().get("{ann.meeting}/{list}?after=nonsense").status() == 400
      for path in ["/meetings/99/{list}", "/meetings/99/{list}?after=nonsense"] {
        expect inspector().get(path).status() == 404 and ann.client.get(path).status() == 403
      }
    }
  })
}
