import keys
import server/scenarios
import ./scenes {
  Desk, add_broker, figures, inspector, lone_desk, meeting_body, open_meeting, plain_agenda,
  result_of, with_server,
}

with scenarios, keys.Keys, keys.KeyChecks = scenes.server_keys()

test "an overvote is listed for the inspectors until it's put right" {
  with_server(() => {
    ann = lone_desk()
    _ = ann.add("A", `{"resolution":1,"for":700},{"resolution":2,"for":700}`)
    filed = ann.add("B", `{"resolution":1,"against":500}`)
    expect figures(filed, "resolutions.0") == "700/300/0, 200 held, 0 unvoted"
    expect result_of(ann.meeting, 1) == "700/300/0, 200 held, 0 unvoted: passing"
    expect inspector().get("{ann.meeting}/overvotes").json_at("items")
      == `[{"broker":2,"resolution":1,"entitlement":1000,"held":200}]`

    _ = ann.replace("C", `{"resolution":1,"for":600,"against":400}`)
    expect inspector().get("{ann.meeting}/overvotes").json_at("items") == "[]"
    expect result_of(ann.meeting, 1) == "600/400/0, 0 held, 0 unvoted: passing, settled"
  })
}

test "only inspectors see the reports" {
  with_server(() => {
    ann = lone_desk()
    for report in ["results", "overvotes", "overstruck", "attendance"] {
      expect ann.client.get("{ann.meeting}/{report}").status() == 403
      expect inspector().get("/meetings/99/{report}").status() == 404
    }
  })
}

// ## Overstruck shares

// Describes the first resolution's result, and then its overstruck and outstanding shares.
fn full_result(desk: Desk) -> Text {
  reply = inspector().get("{desk.meeting}/results")
  shares =
    ["overstruck", "outstanding"].map(name => "{reply.int_at("resolutions.0.{name}")} {name}")
  "{result_of(desk.meeting, 1)}; {shares.join(", ")}"
}

fn Desk.listed(self, report: Str) -> Text {
  inspector().get("{@meeting}/{report}").json_at("items")
}

// Returns the inspector's desk for a broker whose only form fits its entitlement, and is still cut
// by a ruling on an overvote that's gone. The polls have closed.
fn forgotten_ruling() -> Desk {
  ann = lone_desk()
  desk = ann.used_by(inspector())
  _ = ann.add("A", `{"resolution":1,"for":600,"against":400}`)
  _ = ann.add("B", `{"resolution":1,"for":300}`)
  _ = desk.strike(1, 1, `{"for":300}`)
  expect full_result(desk)
    == "600/400/0, 0 held, 0 unvoted: passing, settled; 0 overstruck, 0 outstanding"
  expect desk.listed("overstruck") == "[]"

  _ = ann.withdraw(2)
  expect full_result(desk)
    == "300/400/0, 0 held, 300 unvoted: failing; 300 overstruck, 300 outstanding"
  scenes.close_polls(ann.meeting)
  desk
}

test "a result that a forgotten ruling has turned isn't settled by the closing" {
  with_server(() => {
    desk = forgotten_ruling()
    expect full_result(desk)
      == "300/400/0, 0 held, 300 unvoted: failing; 300 overstruck, 300 outstanding"
    expect desk.listed("overstruck")
      == `[{"broker":2,"resolution":1,"entitlement":1000,"overstruck":300}]`
    expect desk.listed("overvotes") == "[]"

    // A book's own statement doesn't show them.
    expect desk.get().json_at("resolutions.0")
      == `{"resolution":1,"counted":{"for":300,"against":400,"abstain":0},"held":0,"unvoted":300}`
  })
}

test "withdrawing the ruling clears its overstruck shares" {
  with_server(() => {
    desk = forgotten_ruling()
    _ = desk.withdraw_ruling(1)
    expect desk.listed("overstruck") == "[]"
    expect full_result(desk)
      == "600/400/0, 0 held, 0 unvoted: passing, settled; 0 overstruck, 0 outstanding"
  })
}

test "correcting the entitlement to what's still claimed clears the overstruck shares" {
  with_server(() => {
    desk = forgotten_ruling()
    _ = desk.set_entitlement(700)
    expect desk.listed("overstruck") == "[]"
    expect full_result(desk)
      == "300/400/0, 0 held, 0 unvoted: failing, settled; 0 overstruck, 0 outstanding"
  })
}

// Returns the inspector's desk for a broker whose excess of 200 has been struck from its proxy 2.
fn struck_excess() -> Desk {
  desk = lone_desk().used_by(inspector())
  _ = desk.add("A", `{"resolution":1,"for":700}`)
  _ = desk.add("B", `{"resolution":1,"against":500}`)
  _ = desk.strike(2, 1, `{"against":200}`)
  desk
}

test "struck shares are overstruck as far as a corrected entitlement has room for them" {
  with_server(() => {
    desk = struck_excess()
    scenes.close_polls(desk.meeting)
    _ = desk.set_entitlement(1050)
    expect full_result(desk)
      == "700/300/0, 0 held, 50 unvoted: passing, settled; 50 overstruck, 50 outstanding"
    _ = desk.set_entitlement(2000)
    expect full_result(desk)
      == "700/300/0, 0 held, 1000 unvoted: passing, settled; 200 overstruck, 200 outstanding"
    _ = desk.set_entitlement(900)
    expect full_result(desk)
      == "700/200/0, 100 held, 0 unvoted: passing, settled; 0 overstruck, 100 outstanding"
  })
}

test "shares are only overstruck while their line stands" {
  with_server(() => {
    desk = struck_excess()
    _ = desk.replace("C", `{"resolution":1,"for":100}`)
    expect full_result(desk)
      == "100/0/0, 0 held, 900 unvoted: passing; 0 overstruck, 900 outstanding"
    _ = desk.withdraw(1)
    _ = desk.withdraw(3)
    expect full_result(desk)
      == "0/300/0, 0 held, 700 unvoted: failing; 200 overstruck, 700 outstanding"
  })
}

test "a legal proxy's shares can be overstruck" {
  with_server(() => {
    desk = lone_desk().used_by(inspector())
    _ = desk.add("A", `{"resolution":1,"against":400}`)
    _ = desk.pass("B", `{"resolution":1,"shares":900}`)
    _ = desk.ballot(2, `{"resolution":1,"for":900}`)
    _ = desk.strike(2, 1, `{"shares":300}`)
    _ = desk.withdraw(1)
    scenes.close_polls(desk.meeting)
    expect full_result(desk)
      == "600/0/0, 0 held, 400 unvoted: passing, settled; 300 overstruck, 300 outstanding"
  })
}

test "an attendee's unvoted shares are still claimed, so they leave no room for struck ones" {
  with_server(() => {
    desk = lone_desk().used_by(inspector())
    _ = desk.add("A", `{"resolution":1,"for":600,"against":400}`)
    _ = desk.pass("B", `{"resolution":1,"shares":300}`)
    _ = desk.strike(1, 1, `{"for":300}`)
    scenes.close_polls(desk.meeting)
    expect full_result(desk)
      == "300/400/0, 0 held, 300 unvoted: failing, settled; 0 overstruck, 0 outstanding"
    _ = desk.withdraw(2)
    expect full_result(desk)
      == "300/400/0, 0 held, 300 unvoted: failing; 300 overstruck, 300 outstanding"
  })
}

test "a meeting's overstruck shares are added up, and paged by broker and then resolution" {
  with_server(() => {
    (ann, bo) = (add_broker("ann"), add_broker("bo"))
    (meeting, other) = (open_meeting([bo, ann]), open_meeting([ann]))
    for own_desk in [bo.desk(meeting), ann.desk(meeting), ann.desk(other)] {
      desk = own_desk.used_by(inspector())
      _ = desk.add("A", `{"resolution":1,"for":1001},{"resolution":2,"for":1002}`)
      _ = desk.strike(1, 2, `{"for":2}`)
      _ = desk.strike(1, 1, `{"for":1}`)
      _ = desk.set_entitlement(2000)
    }

    expect inspector().get("{meeting}/results").int_at("resolutions.1.overstruck") == 4
    first = inspector().get("{meeting}/overstruck?limit=3")
    expect List.filled_by(
      3,
      at => (first.int_at("items.{at}.broker"), first.int_at("items.{at}.resolution")),
    ) == [(2, 1), (2, 2), (3, 1)]
    expect inspector().get("{meeting}/overstruck?after={first.text_at("next")}").json_at("items")
      == `[{"broker":3,"resolution":2,"entitlement":2000,"overstruck":2}]`
  })
}

// Follows every page of meeting 1's overvotes, and returns each item's broker and resolution.
fn overvoted_places(limit: Int) -> List<(Int, Int)> {
  var listed = List<(Int, Int)>(), after = ""
  loop {
    page = inspector().get("/meetings/1/overvotes?limit={limit}&after={after}")
    for at in 0..page.int_at("items.size") {
      listed.push((page.int_at("items.{at}.broker"), page.int_at("items.{at}.resolution")))
    }

    after = json.parse(page.body).at("next").opt_text() else return listed
  }
}

test "pages of any size list each overvote once, however many each broker has" {
  with_server(() => {
    overvoted = [0, 100, 1, 0, 100, 99, 0]
    brokers = overvoted.map(_ => add_broker("ann"))
    body = meeting_body(brokers.map(each => (each.id, 0)), plain_agenda(100))
    _ = inspector().post("/meetings", body)
    var expected = List<(Int, Int)>()
    for at, broker in brokers {
      if overvoted[at] == 0 { continue }
      lines = List.filled_by(overvoted[at], n => "\{\"resolution\":{n + 1},\"for\":1}")
      _ = broker.desk("/meetings/1").add("A", lines.join(","))
      expected.append(List.filled_by(overvoted[at], n => (broker.id, n + 1)))
    }

    limit = each(7, 50, 99, 100)
    expect overvoted_places(limit) == expected
    expect inspector().get("/meetings/1/overvotes?limit={limit}&after=nonsense").status() == 400
  })
}

// In a small meeting the window is small too, so its edges are easy to reach.
test "pages list each overvote once, wherever they end and whichever resolutions are overvoted" {
  with_server(() => {
    overvoted: List<List<Int>> = [[1, 2, 3], [3], [1], [], [1, 2], [2], [3], [2, 3], [1, 2, 3], [2]]
    brokers = overvoted.map(_ => add_broker("ann"))
    body = meeting_body(brokers.map(each => (each.id, 1000)), plain_agenda(3))
    _ = inspector().post("/meetings", body)
    var expected = List<(Int, Int)>()
    for at, broker in brokers {
      for resolution in overvoted[at] {
        line = "\{\"resolution\":{resolution},\"for\":1001}"
        _ = broker.desk("/meetings/1").add("form {resolution}", line)
        expected.push((broker.id, resolution))
      }
    }

    for limit in 1..=expected.size { expect (limit, overvoted_places(limit)) == (limit, expected) }
  })
}

test "a page's `next` still works once the broker that it ended on has left the list" {
  with_server(() => {
    brokers = [add_broker("ann"), add_broker("bo"), add_broker("cy")]
    meeting = open_meeting(brokers)
    for broker in brokers {
      _ = broker.desk(meeting).add("A", `{"resolution":1,"for":1100},{"resolution":2,"for":1200}`)
    }

    first = inspector().get("{meeting}/overvotes?limit=3")
    expect first.json_at("items") == overvotes([(2, 1, 100), (2, 2, 200), (3, 1, 100)])
    _ = brokers[1].desk(meeting).withdraw(1)
    rest = inspector().get("{meeting}/overvotes?limit=3&after={first.text_at("next")}")
    expect rest.json_at("items") == overvotes([(4, 1, 100), (4, 2, 200)])
    expect json.parse(rest.body).at("next").opt_text() is none
  })
}

// Writes a list's items from each one's broker, resolution and held shares.
fn overvotes(items: [(Int, Int, Int)]) -> Text {
  written = items.map(((broker, resolution, held)) => {
    item = json.object().put("broker", broker).put("resolution", resolution)
    item.put("entitlement", 1000).put("held", held).finish()
  })

  "[{written.join(",")}]"
}

test "one broker's held shares and another's overstruck ones are outstanding, and listed apart" {
  with_server(() => {
    (ann, bo, cy) = (add_broker("ann"), add_broker("bo"), add_broker("cy"))
    meeting = open_meeting([ann, bo, cy], quorum: "majority")
    _ = ann.desk(meeting).add("A", `{"resolution":1,"for":1100}`)
    _ = bo.desk(meeting).add("A", `{"resolution":1,"against":1200}`)
    desk = bo.desk(meeting).used_by(inspector())
    _ = desk.strike(1, 1, `{"against":200}`)
    _ = desk.set_entitlement(1500)

    // That's while the polls are open, and then once they've closed.
    for outstanding in [1600, 300] {
      expect full_result(desk)
        == "1000/1000/0, 100 held, 1500 unvoted: failing; 200 overstruck, {outstanding} outstanding"
      expect scenes.quorum_of(meeting) == "2000 of 3500 present, 1751 needed: met, settled"
      expect desk.listed("overvotes") == overvotes([(2, 1, 100)])
      expect desk.listed("overstruck")
        == `[{"broker":3,"resolution":1,"entitlement":1500,"overstruck":200}]`
      scenes.close_polls(meeting)
    }
  })
}

// ## Attendance

test "every broker on the register is listed by number, with the most that it has counted" {
  with_server(() => {
    (ann, bo, cy) = (add_broker("ann"), add_broker("bo"), add_broker("cy"))
    (meeting, other) = (open_meeting([cy, ann]), open_meeting([cy]))
    _ = inspector().post("{meeting}/brokers", "\{\"broker\":{bo.id},\"shares\":0}")
    _ = ann.desk(meeting).add("A", `{"resolution":1,"for":300},{"resolution":2,"abstain":400}`)
    _ = bo.desk(meeting).add("A", `{"resolution":1,"for":50}`)
    _ = cy.desk(other).add("A", `{"resolution":1,"for":1000}`)

    first = inspector().get("{meeting}/attendance?limit=2")
    expect first.json_at("items.0") == `{"broker":2,"entitlement":1000,"present":400}`
    expect first.json_at("items.1") == `{"broker":3,"entitlement":0,"present":0}`
    expect inspector().get("{meeting}/attendance?after={first.text_at("next")}").json_at("items")
      == `[{"broker":4,"entitlement":1000,"present":0}]`
  })
}
