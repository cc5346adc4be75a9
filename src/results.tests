import keys
import tasks
import server/scenarios
import ./scenes {
  AgendaItem, add_broker, inspector, lone_desk, meeting_body, open_meeting, plain_agenda, result_of,
  with_server,
}

with scenarios, keys.Keys, keys.KeyChecks = scenes.server_keys()

test "a result is settled once the brokers who haven't voted can't reverse it" {
  with_server(() => {
    (ann, bo) = (add_broker("ann"), add_broker("bo"))
    (meeting, other) = (open_meeting([ann, bo]), open_meeting([ann]))
    expect result_of(meeting, 1) == "0/0/0, 0 held, 2000 unvoted: failing"

    _ = ann.desk(meeting).add("A", `{"resolution":1,"for":1000},{"resolution":2,"against":1000}`)
    expect result_of(meeting, 1) == "1000/0/0, 0 held, 1000 unvoted: passing"
    expect result_of(meeting, 2) == "0/1000/0, 0 held, 1000 unvoted: failing, settled"

    _ = bo.desk(meeting).add("A", `{"resolution":1,"abstain":1}`)
    expect result_of(meeting, 1) == "1000/0/1, 0 held, 999 unvoted: passing, settled"
    expect result_of(other, 1) == "0/0/0, 0 held, 1000 unvoted: failing"
  })
}

// This takes back shares that were counted, as a replacement does.
test "a legal proxy for shares that the broker has voted can reverse a settled result" {
  with_server(() => {
    ann = lone_desk()
    _ = ann.add("A", `{"resolution":1,"for":1000}`)
    expect result_of(ann.meeting, 1) == "1000/0/0, 0 held, 0 unvoted: passing, settled"
    _ = ann.pass("B", `{"resolution":1,"shares":600}`)
    _ = ann.used_by(inspector()).ballot(2, `{"resolution":1,"against":600}`)
    expect result_of(ann.meeting, 1) == "400/600/0, 600 held, 0 unvoted: failing"
  })
}

test "a ruling on a later overvote can reverse a settled result" {
  with_server(() => {
    ann = lone_desk()
    _ = ann.add("A", `{"resolution":1,"for":600}`)
    expect result_of(ann.meeting, 1) == "600/0/0, 0 held, 400 unvoted: passing, settled"
    _ = ann.add("B", `{"resolution":1,"against":700}`)
    _ = ann.used_by(inspector()).strike(1, 1, `{"for":300}`)
    expect result_of(ann.meeting, 1) == "300/700/0, 0 held, 0 unvoted: failing, settled"
  })
}

test "a ruling outlasts the withdrawal of the proxy that made the excess" {
  with_server(() => {
    ann = lone_desk()
    _ = ann.add("A", `{"resolution":1,"for":600,"against":400}`)
    _ = ann.add("B", `{"resolution":1,"for":300}`)
    _ = ann.used_by(inspector()).strike(1, 1, `{"for":300}`)
    _ = ann.withdraw(2)
    expect result_of(ann.meeting, 1) == "300/400/0, 0 held, 300 unvoted: failing"
    _ = ann.used_by(inspector()).withdraw_ruling(1)
    expect result_of(ann.meeting, 1) == "600/400/0, 0 held, 0 unvoted: passing, settled"
  })
}

test "a broker with no shares keeps a result unsettled, since the register may be corrected" {
  with_server(() => {
    (ann, bo) = (add_broker("ann"), add_broker("bo"))
    _ = inspector().post("/meetings", meeting_body([(ann.id, 900), (bo.id, 0)]))
    _ = ann.desk("/meetings/1").add("A", `{"resolution":1,"for":900}`)
    _ = bo.desk("/meetings/1").add("A", `{"resolution":1,"against":1000}`)
    scenes.close_polls("/meetings/1")
    expect result_of("/meetings/1", 1) == "900/0/0, 1000 held, 0 unvoted: passing"
    _ = bo.desk("/meetings/1").used_by(inspector()).set_entitlement(1000)
    expect result_of("/meetings/1", 1) == "900/1000/0, 0 held, 0 unvoted: failing, settled"
  })
}

test "a result goes by its own resolution's threshold" {
  with_server(() => {
    ann = add_broker("ann")
    body = meeting_body([(ann.id, 100)], [AgendaItem {}, AgendaItem { threshold: "two_thirds" }])
    _ = inspector().post("/meetings", body)
    lines = `{"resolution":1,"for":60,"against":40},{"resolution":2,"for":60,"against":40}`
    _ = ann.desk("/meetings/1").add("A", lines)
    expect result_of("/meetings/1", 1).ends_with("passing, settled")
    expect result_of("/meetings/1", 2).ends_with("failing, settled")
  })
}

test "a result goes by its own resolution's basis" {
  with_server(() => {
    (ann, bo) = (add_broker("ann"), add_broker("bo"))
    bases = ["cast", "counted", "counted", "register", "register", "register"]
    var agenda = bases.map(basis => AgendaItem { basis })
    agenda[5].threshold = "two_thirds"
    _ = inspector().post("/meetings", meeting_body([(ann.id, 600), (bo.id, 400)], agenda))
    _ = ann.desk("/meetings/1").add(
      "A",
      """
        \{"resolution":1,"for":300,"against":200,"abstain":100},
        \{"resolution":2,"for":300,"against":200,"abstain":100},
        \{"resolution":3,"for":300,"against":200,"abstain":99},
        \{"resolution":4,"for":500},\{"resolution":5,"for":501},\{"resolution":6,"for":600}
        """,
    )
    _ = bo.desk("/meetings/1").add("A", `{"resolution":6,"for":66}`)
    expect scenes.quorum_of("/meetings/1") == "666 of 1000 present, 0 needed: met, settled"

    results = inspector().get("/meetings/1/results")
    sides = ["passing", "failing", "passing", "failing", "passing", "failing"]
    for at, non_votes in [66, 66, 67, 166, 165, 0] {
      expect results.text_at("resolutions.{at}.basis") == bases[at]
      expect results.int_at("resolutions.{at}.non_votes") == non_votes
      expect result_of("/meetings/1", at + 1)
        .ends_with(if at == 4 { "passing, settled" } else { sides[at] })
    }

    scenes.close_polls("/meetings/1")
    for at, side in sides {
      expect result_of("/meetings/1", at + 1).ends_with("{side}, settled")
    }
  })
}

test "on the counted basis, held shares could take the place of their broker's abstentions" {
  with_server(() => {
    (ann, bo) = (add_broker("ann"), add_broker("bo"))
    body =
      meeting_body([(ann.id, 600), (bo.id, 400)], [AgendaItem { basis: "counted" }], "majority")
    _ = inspector().post("/meetings", body)
    _ = ann.desk("/meetings/1").add("A", `{"resolution":1,"for":340,"abstain":260}`)
    desk = bo.desk("/meetings/1").used_by(inspector())
    _ = desk.add("A", `{"resolution":1,"abstain":400}`)
    _ = desk.add("B", `{"resolution":1,"for":161}`)
    scenes.close_polls(desk.meeting)
    expect scenes.quorum_of(desk.meeting) == "1000 of 1000 present, 501 needed: met, settled"
    expect result_of(desk.meeting, 1) == "340/0/660, 161 held, 0 unvoted: failing"

    _ = desk.strike(2, 1, `{"for":1}`)
    expect result_of(desk.meeting, 1) == "340/0/660, 160 held, 0 unvoted: failing, settled"
  })
}

test "brokers who vote on different resolutions are each present once, for both" {
  with_server(() => {
    (ann, bo) = (add_broker("ann"), add_broker("bo"))
    _ = inspector().post("/meetings", meeting_body([(bo.id, 400), (ann.id, 600)]))
    _ = bo.desk("/meetings/1").add("A", `{"resolution":1,"for":10},{"resolution":2,"abstain":400}`)
    _ = ann.desk("/meetings/1").add("A", `{"resolution":1,"for":500},{"resolution":2,"for":20}`)

    results = inspector().get("/meetings/1/results")
    expect results.int_at("attendance.register") == 1000
    expect results.int_at("attendance.present") == 900
    expect results.int_at("resolutions.0.non_votes") == 390
    expect results.int_at("resolutions.1.non_votes") == 480
  })
}

// There are more of these requests than the server has connections, and each takes about a minute.
test "however slow the results are, each inspector gets them, and a broker can still file" {
  set_time_limit(120s)
  with_server(() => {
    ann = add_broker("ann")
    _ = inspector().post("/meetings", meeting_body([(ann.id, 1000)], plain_agenda(100)))
    deputy = scenes.add_deputy("di").client.with_timeout(1h)
    scenarios.set_peer("sql", :slow(500ms))
    (statuses, filed) = tasks.all(
      () => tasks.map_index(18, _ => deputy.get("/meetings/1/results").status()),
      () => {
        scenarios.wait(10s)
        ann.client.with_timeout(1h).post(
          "/meetings/1/brokers/2/proxies",
          `{"kind":"additional","reference":"A","lines":[{"resolution":1,"for":600}]}`,
        )
      },
    )

    expect statuses == List.filled(18, 200) and filed.status() == 201
  })
}
