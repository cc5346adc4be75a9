import keys
import tasks
import server/scenarios
import ./scenes { figures, lone_desk, with_server }

with scenarios, keys.Keys, keys.KeyChecks = scenes.server_keys()

test "proxies add up, and a replacement changes only the resolutions that it names" {
  with_server(() => {
    ann = lone_desk()
    expect ann.position(1) == "0/0/0, 0 held, 1000 unvoted"
    _ = ann.add("A", `{"resolution":1,"for":300},{"resolution":2,"for":300}`)
    _ = ann.add("B", `{"resolution":1,"against":200},{"resolution":2,"abstain":100}`)
    expect ann.position(1) == "300/200/0, 0 held, 500 unvoted"

    _ = ann.replace("C", `{"resolution":1,"against":50}`)
    expect ann.position(1) == "0/50/0, 0 held, 950 unvoted"
    expect ann.position(2) == "300/0/100, 0 held, 600 unvoted"
  })
}

test "an overvote is held on its own resolution, and traced to its proxy" {
  with_server(() => {
    ann = lone_desk()
    _ = ann.add("A", `{"resolution":1,"for":700},{"resolution":2,"for":400}`)
    _ = ann.add("B", `{"resolution":1,"against":500},{"resolution":2,"against":500}`)
    expect ann.position(1) == "700/300/0, 200 held, 0 unvoted"
    expect ann.position(2) == "400/500/0, 0 held, 100 unvoted"

    breakdown = ann.get("/resolutions/1")
    expect figures(breakdown, "proxies.0") == "700/0/0, 0 held, 0 unvoted"
    expect figures(breakdown, "proxies.1") == "0/300/0, 200 held, 0 unvoted"
    expect ann.get("/resolutions/0").status() == 404 and ann.get("/resolutions/3").status() == 404
  })
}

test "forms that arrive together are all taken, within the one entitlement" {
  with_server(() => {
    ann = lone_desk()
    replies = tasks.map_index(4, i => ann.add("form {i}", `{"resolution":1,"for":400}`))
    expect replies.map(reply => reply.int_at("number")).sorted() == [1, 2, 3, 4]
    expect ann.position(1) == "1000/0/0, 600 held, 0 unvoted"
  })
}
