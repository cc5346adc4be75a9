import keys
import tasks
import server/scenarios
import ./scenes { Desk, add_broker, inspector, meeting_body, quorum_of, result_of, with_server }
import ./votes { Shares, Votes }

with scenarios, keys.Keys, keys.KeyChecks = scenes.server_keys()

expect Quorum.no_quorum.needed(each(0, 1000)) == 0

expect [0, 1, 3, 4, 999, 1000].map(register => Quorum.one_third.needed(register))
  == [1, 1, 1, 2, 333, 334]

expect [0, 1, 2, 999, 1000].map(register => Quorum.majority.needed(register)) == [1, 1, 2, 500, 501]

fn on(counted: Shares, held: Size = 0) -> Position {
  Position { counted: Votes { abstain: counted }, held, unvoted: 10 - counted }
}

// Each broker has 10 shares, the quorum is a majority, and the polls have closed.
fn verdict(books: List<List<Position>>) -> Text {
  brokers = books.map(positions => {
    var presence = Presence {}
    for position in positions { presence = presence.including(position, is_open: false) }
    presence
  })

  roll = call_roll(:majority, 10 * books.size, brokers)
  side = if roll.is_met { "met" } else { "missed" }
  if roll.is_settled { "{side}, settled" } else { side }
}

// Held shares only take away the same broker's counted ones.
expect verdict([[on(10)], [on(10)], [on(0, held: 99)]]) == "met, settled"
expect verdict([[on(10, held: 99)], [on(10)]]) == "met"

// The quorum may be lost or made on a different resolution for each broker, though it couldn't be
// on any one.
expect verdict([[on(10, held: 5), on(0)], [on(0), on(10, held: 5)]]) == "met"
expect verdict([[on(0, held: 6), on(0)], [on(0), on(0, held: 5)]]) == "missed"

// A broker's outstanding shares on two resolutions don't add up, but may pass its entitlement.
expect verdict([[on(0, held: 5), on(0, held: 5)]]) == "missed, settled"
expect verdict([[on(10, held: 1)], [on(0)]]) == "missed"

const meeting: Str = "/meetings/1"

// Returns the desks of a broker with 600 shares and one with 400.
fn two_desks(quorum: Str, resolutions: Int) -> (Desk, Desk) {
  (ann, bo) = (add_broker("ann"), add_broker("bo"))
  body = meeting_body([(ann.id, 600), (bo.id, 400)], scenes.plain_agenda(resolutions), quorum)
  expect inspector().post("/meetings", body).status() == 201
  (ann.desk(meeting), bo.desk(meeting))
}

fn non_votes() -> List<Int> {
  results = inspector().get("{meeting}/results")
  List.filled_by(results.int_at("resolutions.size"), at => {
    results.int_at("resolutions.{at}.non_votes")
  })
}

test "a result fails without its quorum, and that's settled once the polls close" {
  with_server(() => {
    (ann, _) = two_desks("majority", resolutions: 2)
    _ = ann.add("A", `{"resolution":1,"for":300},{"resolution":2,"for":500}`)
    expect inspector().get("{meeting}/results").json_at("attendance")
      == `{"register":1000,"needed":501,"present":500,"is_met":false,"is_settled":false}`
    expect non_votes() == [200, 0]
    expect result_of(meeting, 1) == "300/0/0, 0 held, 700 unvoted: failing"
    expect result_of(meeting, 2) == "500/0/0, 0 held, 500 unvoted: failing"

    scenes.close_polls(meeting)
    expect quorum_of(meeting) == "500 of 1000 present, 501 needed: missed, settled"
    expect result_of(meeting, 1).ends_with("failing, settled")
    expect result_of(meeting, 2).ends_with("failing, settled")
  })
}

test "one abstention on one resolution makes the quorum for all, until it's withdrawn" {
  with_server(() => {
    (ann, bo) = two_desks("majority", resolutions: 2)
    _ = ann.add("A", `{"resolution":1,"for":300},{"resolution":2,"for":500}`)
    _ = bo.add("A", `{"resolution":1,"abstain":1}`)
    expect quorum_of(meeting) == "501 of 1000 present, 501 needed: met, settled"
    expect non_votes() == [200, 1]
    expect result_of(meeting, each(1, 2)).ends_with("passing")
    expect inspector().get("{meeting}/attendance").json_at("items")
      == `[{"broker":2,"entitlement":600,"present":500},{"broker":3,"entitlement":400,"present":1}]`
    expect ann.client.get("{meeting}/attendance").status() == 403

    _ = bo.withdraw(1)
    expect quorum_of(meeting) == "500 of 1000 present, 501 needed: missed"
    expect inspector().get("{meeting}/attendance").int_at("items.1.present") == 0
    expect result_of(meeting, 1).ends_with("failing") and result_of(meeting, 2).ends_with("failing")
  })
}

test "held shares that could undo the quorum keep a passing result unsettled" {
  with_server(() => {
    (ann, _) = two_desks("majority", resolutions: 2)
    _ = ann.add("A", `{"resolution":1,"for":600}`)
    _ = ann.add("B", `{"resolution":1,"for":100}`)
    scenes.close_polls(meeting)
    expect quorum_of(meeting) == "600 of 1000 present, 501 needed: met"
    expect non_votes() == [0, 600]
    expect result_of(meeting, 1) == "600/0/0, 100 held, 400 unvoted: passing"
    expect result_of(meeting, 2) == "0/0/0, 0 held, 1000 unvoted: failing, settled"
  })
}

test "they can't undo it if the broker has enough counted on another resolution" {
  with_server(() => {
    (ann, _) = two_desks("majority", resolutions: 2)
    _ = ann.add("A", `{"resolution":1,"for":600}`)
    _ = ann.add("B", `{"resolution":1,"for":100}`)
    _ = ann.add("C", `{"resolution":2,"for":501}`)
    scenes.close_polls(meeting)
    expect quorum_of(meeting) == "600 of 1000 present, 501 needed: met, settled"
    expect result_of(meeting, 1).ends_with("passing, settled")
    expect result_of(meeting, 2).ends_with("passing, settled")
  })
}

test "overstruck shares that could make the quorum keep it unsettled" {
  with_server(() => {
    desk = two_desks("majority", resolutions: 1).0.used_by(inspector())
    _ = desk.add("A", `{"resolution":1,"for":600}`)
    _ = desk.add("B", `{"resolution":1,"for":200}`)
    _ = desk.strike(1, 1, `{"for":200}`)
    _ = desk.withdraw(2)
    scenes.close_polls(meeting)
    expect quorum_of(meeting) == "400 of 1000 present, 501 needed: missed"
    expect inspector().get("{meeting}/results").int_at("resolutions.0.overstruck") == 200
    expect result_of(meeting, 1) == "400/0/0, 0 held, 600 unvoted: failing"

    _ = desk.withdraw_ruling(1)
    expect quorum_of(meeting) == "600 of 1000 present, 501 needed: met, settled"
    expect result_of(meeting, 1) == "600/0/0, 0 held, 400 unvoted: passing, settled"
  })
}

test "an attendee is present by its ballot, and a corrected register changes what's needed" {
  with_server(() => {
    (ann, bo) = two_desks("one_third", resolutions: 1)
    _ = bo.pass("A", `{"resolution":1,"shares":400}`)
    expect quorum_of(meeting) == "0 of 1000 present, 334 needed: missed"

    _ = bo.used_by(inspector()).ballot(1, `{"resolution":1,"for":334}`)
    scenes.close_polls(meeting)
    expect quorum_of(meeting) == "334 of 1000 present, 334 needed: met, settled"
    expect result_of(meeting, 1).ends_with("passing, settled")

    _ = ann.used_by(inspector()).set_entitlement(603)
    expect quorum_of(meeting) == "334 of 1003 present, 335 needed: missed, settled"
    expect result_of(meeting, 1).ends_with("failing, settled")
  })
}

test "a broker that's added to the register counts at once" {
  with_server(() => {
    (ann, _) = two_desks("majority", resolutions: 1)
    _ = ann.add("A", `{"resolution":1,"for":600}`)
    _ = inspector().post("{meeting}/brokers", "\{\"broker\":{add_broker("cy").id},\"shares\":200}")
    expect quorum_of(meeting) == "600 of 1200 present, 601 needed: missed"
  })
}

// Each form has the same shares on both resolutions, so a report of one moment has no non-votes.
test "results that race with forms and a new broker show the meeting at one moment" {
  with_server(() => {
    (ann, bo) = two_desks("majority", resolutions: 2)
    cy = add_broker("cy")
    lines = `{"resolution":1,"for":100},{"resolution":2,"against":100}`
    tasks.each_index(4, who => {
      for turn in 0..4 {
        match who {
          0 => { expect ann.add("form {turn}", lines).status() == 201 }
          1 => { expect bo.add("form {turn}", lines).status() == 201 }
          2 => { expect non_votes() == [0, 0] }
          else => if turn == 0 {
            _ = inspector().post("{meeting}/brokers", "\{\"broker\":{cy.id},\"shares\":600}")
          }
        }
      }
    })

    expect quorum_of(meeting) == "800 of 1600 present, 801 needed: missed"
  })
}
