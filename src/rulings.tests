import keys
import tasks
import server/scenarios
import ./scenes { Desk, inspector, lone_desk, refusal, result_of, with_server }

with scenarios, keys.Keys, keys.KeyChecks = scenes.server_keys()

// Returns the inspector's desk for a broker with 100 shares held on resolution 1.
fn overvoted() -> Desk {
  ann = lone_desk()
  _ = ann.add("A", `{"resolution":1,"for":550}`)
  _ = ann.add("B", `{"resolution":1,"against":550}`)
  ann.used_by(inspector())
}

test "striking counted shares lets held ones in, and a ruling can be withdrawn" {
  with_server(() => {
    desk = overvoted()
    scenes.close_polls(desk.meeting)
    expect result_of(desk.meeting, 1) == "550/450/0, 100 held, 0 unvoted: passing"
    expect desk.strike(1, 1, `{"for":100}`).int_at("number") == 1
    expect result_of(desk.meeting, 1) == "450/550/0, 0 held, 0 unvoted: failing, settled"

    expect desk.withdraw_ruling(1).status() == 200 and desk.withdraw_ruling(2).status() == 404
    expect desk.strike(2, 1, `{"against":100}`).status() == 201
    expect result_of(desk.meeting, 1) == "550/450/0, 0 held, 0 unvoted: passing, settled"

    rulings = desk.get("/rulings")
    expect rulings.int_at("items.0.withdrawn_by") == 1
    expect rulings.json_at("items.1.strike") == `{"for":0,"against":100,"abstain":0,"shares":0}`
    expect desk.get("/proxies/2").int_at("lines.0.against") == 550
  })
}

test "a ruling strikes only excess, from a line that stands" {
  with_server(() => {
    desk = overvoted()
    expect refusal(desk.strike(1, 1, `{"for":101}`)) == "409 over_excess"
    expect refusal(desk.strike(1, 1, `{"against":1}`)) == "409 not_on_proxy"
    expect refusal(desk.strike(1, 2, `{"for":1}`)) == "409 not_standing"
    expect desk.strike(1, 1, `{}`).status() == 400

    _ = desk.replace("C", `{"resolution":1,"for":2000}`)
    expect refusal(desk.strike(1, 1, `{"for":1}`)) == "409 not_standing"
  })
}

test "two inspectors can't both strike the same excess" {
  with_server(() => {
    desk = overvoted()
    strikes = [`{"for":100}`, `{"against":100}`]
    statuses = tasks.map_index(2, i => desk.strike(i + 1, 1, strikes[i]).status())
    expect statuses.sorted() == [201, 409]
    expect desk.position(1).ends_with("0 held, 0 unvoted")
  })
}

test "striking a legal proxy's shares cuts its ballot in proportion" {
  with_server(() => {
    ann = lone_desk()
    desk = ann.used_by(inspector())
    _ = ann.add("A", `{"resolution":1,"abstain":900}`)
    _ = ann.pass("B", `{"resolution":1,"shares":200}`)
    _ = desk.ballot(2, `{"resolution":1,"for":150,"against":50}`)
    expect ann.strike(2, 1, `{"shares":100}`).status() == 403
    expect desk.strike(2, 1, `{"shares":100}`).status() == 201
    expect ann.position(1) == "75/25/900, 0 held, 0 unvoted"
    expect ann.withdraw_ruling(1).status() == 403
    expect ann.get("/rulings").text_at("items.0.reason") == "On loan"
  })
}
