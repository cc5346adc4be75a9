import keys
import tasks
import server/scenarios
import ./scenes {
  AgendaItem, Desk, add_broker, figures, inspector, lone_desk, meeting_body, open_meeting,
  plain_agenda, result_of, with_server,
}

with scenarios, keys.Keys, keys.KeyChecks = scenes.server_keys()

test "a result is settled once the brokers who haven't voted can't reverse it" {
  with_server(() => {
    (ann, bo) = (add_broker("ann"), add_broker("bo"))
    (meeting, other) = (open_meeting([ann, bo]), open_meeting([ann]))
    expect result_of(meeting, 1) == "0/0/0, 0 held, 2000 unvoted: failing"

    _ = ann.desk(meeting).add("A", `{"resolution":1,"for":1000},{"resolution":2,"against":1000}`)
    expect result_of(meeting, 1) == "1000/0/0, 0 held, 1000 unvoted: passing"
    expect result_of(meeting, 2) == "0/1000/0, 0 held, 1000 unvoted: failing, settled"

    _ = bo.desk(meeting).add("A", `{"resolution":1,"abstain":1}`)
    expect result_of(meeting, 1) == "1000/0/1, 0 held, 999 unvoted: passing, settled"
    expect result_of(other, 1) == "0/0/0, 0 held, 1000 unvoted: failing"
  })
}

// This takes back shares that were counted, as a replacement does.
test "a legal proxy for shares that the broker has voted can reverse a settled result" {
  with_server(() => {
    ann = lone_desk()
    _ = ann.add("A", `{"resolution":1,"for":1000}`)
    expect result_of(ann.meeting, 1) == "1000/0/0, 0 held, 0 unvoted: passing, settled"
    _ = ann.pass("B", `{"resolution":1,"shares":600}`)
    _ = ann.used_by(inspector()).ballot(2, `{"resolution":1,"against":600}`)
    expect result_of(ann.meeting, 1) == "400/600/0, 600 held, 0 unvoted: failing"
  })
}

test "a ruling on a later overvote can reverse a settled result" {
  with_server(() => {
    ann = lone_desk()
    _ = ann.add("A", `{"resolution":1,"for":600}`)
    expect result_of(ann.meeting, 1) == "600/0/0, 0 held, 400 unvoted: passing, settled"
    _ = ann.add("B", `{"resolution":1,"against":700}`)
    _ = ann.used_by(inspector()).strike(1, 1, `{"for":300}`)
    expect result_of(ann.meeting, 1) == "300/700/0, 0 held, 0 unvoted: failing, settled"
  })
}

test "a ruling outlasts the withdrawal of the proxy that made the excess" {
  with_server(() => {
    ann = lone_desk()
    _ = ann.add("A", `{"resolution":1,"for":600,"against":400}`)
    _ = ann.add("B", `{"resolution":1,"for":300}`)
    _ = ann.used_by(inspector()).strike(1, 1, `{"for":300}`)
    _ = ann.withdraw(2)
    expect result_of(ann.meeting, 1) == "300/400/0, 0 held, 300 unvoted: failing"
    _ = ann.used_by(inspector()).withdraw_ruling(1)
    expect result_of(ann.meeting, 1) == "600/400/0, 0 held, 0 unvoted: passing, settled"
  })
}

test "a broker with no shares keeps a result unsettled, since the register may be corrected" {
  with_server(() => {
    (ann, bo) = (add_broker("ann"), add_broker("bo"))
    _ = inspector().post("/meetings", meeting_body([(ann.id, 900), (bo.id, 0)]))
    _ = ann.desk("/meetings/1").add("A", `{"resolution":1,"for":900}`)
    _ = bo.desk("/meetings/1").add("A", `{"resolution":1,"against":1000}`)
    scenes.close_polls("/meetings/1")
    expect result_of("/meetings/1", 1) == "900/0/0, 1000 held, 0 unvoted: passing"
    _ = bo.desk("/meetings/1").used_by(inspector()).set_entitlement(1000)
    expect result_of("/meetings/1", 1) == "900/1000/0, 0 held, 0 unvoted: failing, settled"
  })
}

test "a result goes by its own resolution's threshold" {
  with_server(() => {
    ann = add_broker("ann")
    body = meeting_body([(ann.id, 100)], [AgendaItem {}, AgendaItem { threshold: "two_thirds" }])
    _ = inspector().post("/meetings", body)
    lines = `{"resolution":1,"for":60,"against":40},{"resolution":2,"for":60,"against":40}`
    _ = ann.desk("/meetings/1").add("A", lines)
    expect result_of("/meetings/1", 1).ends_with("passing, settled")
    expect result_of("/meetings/1", 2).ends_with("failing, settled")
  })
}

test "a result goes by its own resolution's basis" {
  with_server(() => {
    (ann, bo) = (add_broker("ann"), add_broker("bo"))
    bases = ["cast", "counted", "counted", "register", "register", "register"]
    var agenda = bases.map(basis => AgendaItem { basis })
    agenda[5].threshold = "two_thirds"
    _ = inspector().post("/meetings", meeting_body([(ann.id, 600), (bo.id, 400)], agenda))
    _ = ann.desk("/meetings/1").add(
      "A",
      """
        \{"resolution":1,"for":300,"against":200,"abstain":100},
        \{"resolution":2,"for":300,"against":200,"abstain":100},
        \{"resolution":3,"for":300,"against":200,"abstain":99},
        \{"resolution":4,"for":500},\{"resolution":5,"for":501},\{"resolution":6,"for":600}
        """,
    )
    _ = bo.desk("/meetings/1").add("A", `{"resolution":6,"for":66}`)
    expect scenes.quorum_of("/meetings/1") == "666 of 1000 present, 0 needed: met, settled"

    results = inspector().get("/meetings/1/results")
    sides = ["passing", "failing", "passing", "failing", "passing", "failing"]
    for at, non_votes in [66, 66, 67, 166, 165, 0] {
      expect results.text_at("resolutions.{at}.basis") == bases[at]
      expect results.int_at("resolutions.{at}.non_votes") == non_votes
      expect result_of("/meetings/1", at + 1)
        .ends_with(if at == 4 { "passing, settled" } else { sides[at] })
    }

    scenes.close_polls("/meetings/1")
    for at, side in sides {
      expect result_of("/meetings/1", at + 1).ends_with("{side}, settled")
    }
  })
}

test "on the counted basis, held shares could take the place of their broker's abstentions" {
  with_server(() => {
    (ann, bo) = (add_broker("ann"), add_broker("bo"))
    body =
      meeting_body([(ann.id, 600), (bo.id, 400)], [AgendaItem { basis: "counted" }], "majority")
    _ = inspector().post("/meetings", body)
    _ = ann.desk("/meetings/1").add("A", `{"resolution":1,"for":340,"abstain":260}`)
    desk = bo.desk("/meetings/1").used_by(inspector())
    _ = desk.add("A", `{"resolution":1,"abstain":400}`)
    _ = desk.add("B", `{"resolution":1,"for":161}`)
    scenes.close_polls(desk.meeting)
    expect scenes.quorum_of(desk.meeting) == "1000 of 1000 present, 501 needed: met, settled"
    expect result_of(desk.meeting, 1) == "340/0/660, 161 held, 0 unvoted: failing"

    _ = desk.strike(2, 1, `{"for":1}`)
    expect result_of(desk.meeting, 1) == "340/0/660, 160 held, 0 unvoted: failing, settled"
  })
}

test "an overvote is listed for the inspectors until it's put right" {
  with_server(() => {
    ann = lone_desk()
    _ = ann.add("A", `{"resolution":1,"for":700},{"resolution":2,"for":700}`)
    filed = ann.add("B", `{"resolution":1,"against":500}`)
    expect figures(filed, "resolutions.0") == "700/300/0, 200 held, 0 unvoted"
    expect result_of(ann.meeting, 1) == "700/300/0, 200 held, 0 unvoted: passing"
    expect inspector().get("{ann.meeting}/overvotes").json_at("items")
      == `[{"broker":2,"resolution":1,"entitlement":1000,"held":200}]`

    _ = ann.replace("C", `{"resolution":1,"for":600,"against":400}`)
    expect inspector().get("{ann.meeting}/overvotes").json_at("items") == "[]"
    expect result_of(ann.meeting, 1) == "600/400/0, 0 held, 0 unvoted: passing, settled"
  })
}

test "only inspectors see the reports" {
  with_server(() => {
    ann = lone_desk()
    for report in ["results", "overvotes", "overstruck", "attendance"] {
      expect ann.client.get("{ann.meeting}/{report}").status() == 403
      expect inspector().get("/meetings/99/{report}").status() == 404
    }
  })
}

// There are more of these requests than the server has connections, and each takes about a minute.
test "however slow the results are, each inspector gets them, and a broker can still file" {
  set_time_limit(120s)
  with_server(() => {
    ann = add_broker("ann")
    _ = inspector().post("/meetings", meeting_body([(ann.id, 1000)], plain_agenda(100)))
    deputy = scenes.add_deputy("di").client.with_timeout(1h)
    scenarios.set_peer("sql", :slow(500ms))
    (statuses, filed) = tasks.all(
      () => tasks.map_index(18, _ => deputy.get("/meetings/1/results").status()),
      () => {
        scenarios.wait(10s)
        ann.client.with_timeout(1h).post(
          "/meetings/1/brokers/2/proxies",
          `{"kind":"additional","reference":"A","lines":[{"resolution":1,"for":600}]}`,
        )
      },
    )

    expect statuses == List.filled(18, 200) and filed.status() == 201
  })
}

// ## Overstruck shares

// Describes the first resolution's result, and then its overstruck and outstanding shares.
fn full_result(desk: Desk) -> Text {
  reply = inspector().get("{desk.meeting}/results")
  shares =
    ["overstruck", "outstanding"].map(name => "{reply.int_at("resolutions.0.{name}")} {name}")
  "{result_of(desk.meeting, 1)}; {shares.join(", ")}"
}

fn Desk.listed(self, report: Str) -> Text {
  inspector().get("{@meeting}/{report}").json_at("items")
}

// Returns the inspector's desk for a broker whose only form fits its entitlement, and is still cut
// by a ruling on an overvote that's gone. The polls have closed.
fn forgotten_ruling() -> Desk {
  ann = lone_desk()
  desk = ann.used_by(inspector())
  _ = ann.add("A", `{"resolution":1,"for":600,"against":400}`)
  _ = ann.add("B", `{"resolution":1,"for":300}`)
  _ = desk.strike(1, 1, `{"for":300}`)
  expect full_result(desk)
    == "600/400/0, 0 held, 0 unvoted: passing, settled; 0 overstruck, 0 outstanding"
  expect desk.listed("overstruck") == "[]"

  _ = ann.withdraw(2)
  expect full_result(desk)
    == "300/400/0, 0 held, 300 unvoted: failing; 300 overstruck, 300 outstanding"
  scenes.close_polls(ann.meeting)
  desk
}

test "a result that a forgotten ruling has turned isn't settled by the closing" {
  with_server(() => {
    desk = forgotten_ruling()
    expect full_result(desk)
      == "300/400/0, 0 held, 300 unvoted: failing; 300 overstruck, 300 outstanding"
    expect desk.listed("overstruck")
      == `[{"broker":2,"resolution":1,"entitlement":1000,"overstruck":300}]`
    expect desk.listed("overvotes") == "[]"

    // A book's own statement doesn't show them.
    expect desk.get().json_at("resolutions.0")
      == `{"resolution":1,"counted":{"for":300,"against":400,"abstain":0},"held":0,"unvoted":300}`
  })
}

test "withdrawing the ruling clears its overstruck shares" {
  with_server(() => {
    desk = forgotten_ruling()
    _ = desk.withdraw_ruling(1)
    expect desk.listed("overstruck") == "[]"
    expect full_result(desk)
      == "600/400/0, 0 held, 0 unvoted: passing, settled; 0 overstruck, 0 outstanding"
  })
}

test "correcting the entitlement to what's still claimed clears the overstruck shares" {
  with_server(() => {
    desk = forgotten_ruling()
    _ = desk.set_entitlement(700)
    expect desk.listed("overstruck") == "[]"
    expect full_result(desk)
      == "300/400/0, 0 held, 0 unvoted: failing, settled; 0 overstruck, 0 outstanding"
  })
}

// Returns the inspector's desk for a broker whose excess of 200 has been struck from its proxy 2.
fn struck_excess() -> Desk {
  desk = lone_desk().used_by(inspector())
  _ = desk.add("A", `{"resolution":1,"for":700}`)
  _ = desk.add("B", `{"resolution":1,"against":500}`)
  _ = desk.strike(2, 1, `{"against":200}`)
  desk
}

test "struck shares are overstruck as far as a corrected entitlement has room for them" {
  with_server(() => {
    desk = struck_excess()
    scenes.close_polls(desk.meeting)
    _ = desk.set_entitlement(1050)
    expect full_result(desk)
      == "700/300/0, 0 held, 50 unvoted: passing, settled; 50 overstruck, 50 outstanding"
    _ = desk.set_entitlement(2000)
    expect full_result(desk)
      == "700/300/0, 0 held, 1000 unvoted: passing, settled; 200 overstruck, 200 outstanding"
    _ = desk.set_entitlement(900)
    expect full_result(desk)
      == "700/200/0, 100 held, 0 unvoted: passing, settled; 0 overstruck, 100 outstanding"
  })
}

test "shares are only overstruck while their line stands" {
  with_server(() => {
    desk = struck_excess()
    _ = desk.replace("C", `{"resolution":1,"for":100}`)
    expect full_result(desk)
      == "100/0/0, 0 held, 900 unvoted: passing; 0 overstruck, 900 outstanding"
    _ = desk.withdraw(1)
    _ = desk.withdraw(3)
    expect full_result(desk)
      == "0/300/0, 0 held, 700 unvoted: failing; 200 overstruck, 700 outstanding"
  })
}

test "a legal proxy's shares can be overstruck" {
  with_server(() => {
    desk = lone_desk().used_by(inspector())
    _ = desk.add("A", `{"resolution":1,"against":400}`)
    _ = desk.pass("B", `{"resolution":1,"shares":900}`)
    _ = desk.ballot(2, `{"resolution":1,"for":900}`)
    _ = desk.strike(2, 1, `{"shares":300}`)
    _ = desk.withdraw(1)
    scenes.close_polls(desk.meeting)
    expect full_result(desk)
      == "600/0/0, 0 held, 400 unvoted: passing, settled; 300 overstruck, 300 outstanding"
  })
}

test "an attendee's unvoted shares are still claimed, so they leave no room for struck ones" {
  with_server(() => {
    desk = lone_desk().used_by(inspector())
    _ = desk.add("A", `{"resolution":1,"for":600,"against":400}`)
    _ = desk.pass("B", `{"resolution":1,"shares":300}`)
    _ = desk.strike(1, 1, `{"for":300}`)
    scenes.close_polls(desk.meeting)
    expect full_result(desk)
      == "300/400/0, 0 held, 300 unvoted: failing, settled; 0 overstruck, 0 outstanding"
    _ = desk.withdraw(2)
    expect full_result(desk)
      == "300/400/0, 0 held, 300 unvoted: failing; 300 overstruck, 300 outstanding"
  })
}

test "a meeting's overstruck shares are added up, and paged by broker and then resolution" {
  with_server(() => {
    (ann, bo) = (add_broker("ann"), add_broker("bo"))
    (meeting, other) = (open_meeting([bo, ann]), open_meeting([ann]))
    for own_desk in [bo.desk(meeting), ann.desk(meeting), ann.desk(other)] {
      desk = own_desk.used_by(inspector())
      _ = desk.add("A", `{"resolution":1,"for":1001},{"resolution":2,"for":1002}`)
      _ = desk.strike(1, 2, `{"for":2}`)
      _ = desk.strike(1, 1, `{"for":1}`)
      _ = desk.set_entitlement(2000)
    }

    expect inspector().get("{meeting}/results").int_at("resolutions.1.overstruck") == 4
    first = inspector().get("{meeting}/overstruck?limit=3")
    expect List.filled_by(
      3,
      at => (first.int_at("items.{at}.broker"), first.int_at("items.{at}.resolution")),
    ) == [(2, 1), (2, 2), (3, 1)]
    expect inspector().get("{meeting}/overstruck?after={first.text_at("next")}").json_at("items")
      == `[{"broker":3,"resolution":2,"entitlement":2000,"overstruck":2}]`
  })
}

test "pages of any size list each overvote once, however many each broker has" {
  with_server(() => {
    overvoted = [0, 100, 1, 0, 100, 99, 0]
    brokers = overvoted.map(_ => add_broker("ann"))
    body = meeting_body(brokers.map(each => (each.id, 0)), plain_agenda(100))
    _ = inspector().post("/meetings", body)
    var expected = List<(Int, Int)>()
    for at, broker in brokers {
      if overvoted[at] == 0 { continue }
      lines = List.filled_by(overvoted[at], n => "\{\"resolution\":{n + 1},\"for\":1}")
      _ = broker.desk("/meetings/1").add("A", lines.join(","))
      expected.append(List.filled_by(overvoted[at], n => (broker.id, n + 1)))
    }

    path = "/meetings/1/overvotes?limit={each(7, 50, 99, 100)}"
    var listed = List<(Int, Int)>(), after = ""
    loop {
      page = inspector().get("{path}&after={after}")
      for at in 0..page.int_at("items.size") {
        listed.push((page.int_at("items.{at}.broker"), page.int_at("items.{at}.resolution")))
      }

      after = json.parse(page.body).at("next").opt_text() else break
    }

    expect listed == expected
    expect inspector().get("{path}&after=nonsense").status() == 400
  })
}

test "a page's `next` still works once the broker that it ended on has left the list" {
  with_server(() => {
    brokers = [add_broker("ann"), add_broker("bo"), add_broker("cy")]
    meeting = open_meeting(brokers)
    for broker in brokers {
      _ = broker.desk(meeting).add("A", `{"resolution":1,"for":1100},{"resolution":2,"for":1200}`)
    }

    first = inspector().get("{meeting}/overvotes?limit=3")
    expect first.json_at("items") == overvotes([(2, 1, 100), (2, 2, 200), (3, 1, 100)])
    _ = brokers[1].desk(meeting).withdraw(1)
    rest = inspector().get("{meeting}/overvotes?limit=3&after={first.text_at("next")}")
    expect rest.json_at("items") == overvotes([(4, 1, 100), (4, 2, 200)])
    expect json.parse(rest.body).at("next").opt_text() is none
  })
}

// Writes a list's items from each one's broker, resolution and held shares.
fn overvotes(items: [(Int, Int, Int)]) -> Text {
  written = items.map(((broker, resolution, held)) => {
    item = json.object().put("broker", broker).put("resolution", resolution)
    item.put("entitlement", 1000).put("held", held).finish()
  })

  "[{written.join(",")}]"
}

test "one broker's held shares and another's overstruck ones are outstanding, and listed apart" {
  with_server(() => {
    (ann, bo, cy) = (add_broker("ann"), add_broker("bo"), add_broker("cy"))
    meeting = open_meeting([ann, bo, cy], quorum: "majority")
    _ = ann.desk(meeting).add("A", `{"resolution":1,"for":1100}`)
    _ = bo.desk(meeting).add("A", `{"resolution":1,"against":1200}`)
    desk = bo.desk(meeting).used_by(inspector())
    _ = desk.strike(1, 1, `{"against":200}`)
    _ = desk.set_entitlement(1500)

    // That's while the polls are open, and then once they've closed.
    for outstanding in [1600, 300] {
      expect full_result(desk)
        == "1000/1000/0, 100 held, 1500 unvoted: failing; 200 overstruck, {outstanding} outstanding"
      expect scenes.quorum_of(meeting) == "2000 of 3500 present, 1751 needed: met, settled"
      expect desk.listed("overvotes") == overvotes([(2, 1, 100)])
      expect desk.listed("overstruck")
        == `[{"broker":3,"resolution":1,"entitlement":1500,"overstruck":200}]`
      scenes.close_polls(meeting)
    }
  })
}

// ## Attendance

test "every broker on the register is listed by number, with the most that it has counted" {
  with_server(() => {
    (ann, bo, cy) = (add_broker("ann"), add_broker("bo"), add_broker("cy"))
    (meeting, other) = (open_meeting([cy, ann]), open_meeting([cy]))
    _ = inspector().post("{meeting}/brokers", "\{\"broker\":{bo.id},\"shares\":0}")
    _ = ann.desk(meeting).add("A", `{"resolution":1,"for":300},{"resolution":2,"abstain":400}`)
    _ = bo.desk(meeting).add("A", `{"resolution":1,"for":50}`)
    _ = cy.desk(other).add("A", `{"resolution":1,"for":1000}`)

    first = inspector().get("{meeting}/attendance?limit=2")
    expect first.json_at("items.0") == `{"broker":2,"entitlement":1000,"present":400}`
    expect first.json_at("items.1") == `{"broker":3,"entitlement":0,"present":0}`
    expect inspector().get("{meeting}/attendance?after={first.text_at("next")}").json_at("items")
      == `[{"broker":4,"entitlement":1000,"present":0}]`
  })
}

test "brokers who vote on different resolutions are each present once, for both" {
  with_server(() => {
    (ann, bo) = (add_broker("ann"), add_broker("bo"))
    _ = inspector().post("/meetings", meeting_body([(bo.id, 400), (ann.id, 600)]))
    _ = bo.desk("/meetings/1").add("A", `{"resolution":1,"for":10},{"resolution":2,"abstain":400}`)
    _ = ann.desk("/meetings/1").add("A", `{"resolution":1,"for":500},{"resolution":2,"for":20}`)

    results = inspector().get("/meetings/1/results")
    expect results.int_at("attendance.register") == 1000
    expect results.int_at("attendance.present") == 900
    expect results.int_at("resolutions.0.non_votes") == 390
    expect results.int_at("resolutions.1.non_votes") == 480
  })
}
