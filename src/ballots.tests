import keys
import server/scenarios
import ./scenes { inspector, lone_desk, refusal, result_of, with_server }

with scenarios, keys.Keys, keys.KeyChecks = scenes.server_keys()

const against_200: Str = `{"resolution":1,"against":200}`

test "an attendee votes the passed shares, and can change its mind on one resolution" {
  with_server(() => {
    ann = lone_desk()
    floor = ann.used_by(inspector())
    _ = ann.pass("A", `{"resolution":1,"shares":200},{"resolution":2,"shares":200}`)
    _ = ann.add("B", `{"resolution":1,"for":800}`)
    expect floor.ballot(1, against_200 + `,{"resolution":2,"for":150}`).status() == 200
    expect result_of(ann.meeting, 1) == "800/200/0, 0 held, 0 unvoted: passing, settled"

    _ = floor.ballot(1, `{"resolution":1,"abstain":50}`)
    expect ann.position(1) == "800/0/50, 0 held, 150 unvoted"
    expect ann.position(2) == "150/0/0, 0 held, 850 unvoted"
    expect ann.get("/proxies/1").int_at("ballot.1.for") == 150
  })
}

test "a ballot needs an inspector, open polls, and a legal proxy that covers it" {
  with_server(() => {
    ann = lone_desk()
    floor = ann.used_by(inspector())
    _ = ann.pass("A", `{"resolution":1,"shares":200}`)
    _ = ann.add("B", against_200)
    expect ann.ballot(1, against_200).status() == 403
    expect floor.ballot(3, against_200).status() == 404
    expect refusal(floor.ballot(2, against_200)) == "409 not_passed"
    expect refusal(floor.ballot(1, `{"resolution":2,"for":1}`)) == "409 not_passed"
    expect refusal(floor.ballot(1, `{"resolution":1,"for":1,"against":200}`)) == "409 over_proxy"
    expect refusal(floor.ballot(1, "{against_200},{against_200}")) == "400 repeated"

    scenes.close_polls(ann.meeting)
    expect refusal(floor.ballot(1, against_200)) == "409 closed"
  })
}

test "only an inspector withdraws a legal proxy that's been voted, and its ballot goes with it" {
  with_server(() => {
    ann = lone_desk()
    floor = ann.used_by(inspector())
    _ = ann.pass("A", `{"resolution":1,"shares":200}`)
    _ = floor.ballot(1, against_200)
    expect refusal(ann.withdraw(1)) == "409 voted"

    expect floor.withdraw(1).status() == 200
    expect ann.position(1) == "0/0/0, 0 held, 1000 unvoted"
    expect refusal(floor.ballot(1, against_200)) == "409 withdrawn"
  })
}
