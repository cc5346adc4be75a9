import keys
import tasks
import server/scenarios
import ./scenes { add_broker, add_deputy, inspector, lone_desk, refusal, result_of, with_server }

with scenarios, keys.Keys, keys.KeyChecks = scenes.server_keys()

test "changing an entitlement counts the broker's proxies again" {
  with_server(() => {
    ann = lone_desk()
    _ = ann.add("A", `{"resolution":1,"for":1200}`)
    expect ann.set_entitlement(1500).status() == 403

    expect ann.used_by(inspector()).set_entitlement(1500).int_at("entitlement") == 1500
    expect result_of(ann.meeting, 1) == "1200/0/0, 0 held, 300 unvoted: passing, settled"
    _ = ann.used_by(inspector()).set_entitlement(0)
    expect result_of(ann.meeting, 1) == "0/0/0, 1200 held, 0 unvoted: failing"
  })
}

test "a form that arrives as its entitlement changes is counted against the new one" {
  with_server(() => {
    ann = lone_desk()
    _ = tasks.map_index(3, i => {
      if i == 1 { return ann.used_by(inspector()).set_entitlement(600) }
      ann.add("form {i}", `{"resolution":1,"for":400}`)
    })

    expect result_of(ann.meeting, 1) == "600/0/0, 200 held, 0 unvoted: passing, settled"
  })
}

test "a broker that was left off the register is added once" {
  with_server(() => {
    (meeting, bo) = (lone_desk().meeting, add_broker("bo"))
    body = json.encode(Entitlement { broker: bo.id, shares: 250 })
    expect bo.client.post("{meeting}/brokers", body).status() == 403
    expect inspector().post("/meetings/99/brokers", body).status() == 404
    expect inspector().post("{meeting}/brokers", body).status() == 201
    expect refusal(inspector().post("{meeting}/brokers", body)) == "409 duplicate"

    expect inspector().get("{meeting}/brokers").json_at("items.1") == body
    expect result_of(meeting, 1) == "0/0/0, 0 held, 1250 unvoted: failing"
  })
}

// Describes each of a meeting's register changes, as in "2 from 1000 to 1200 by 1".
fn changes_to(meeting: Str) -> List<Text> {
  listed = inspector().get("{meeting}/register-changes")
  List.filled_by(listed.int_at("items.size"), at => {
    fields = ["broker", "old_shares", "shares", "changed_by"].map(
      name => listed.int_at("items.{at}.{name}")
    )
    "{fields[0]} from {fields[1]} to {fields[2]} by {fields[3]}"
  })
}

test "a change to the register that reverses a result is on record, once" {
  with_server(() => {
    (broker, bo, deputy) = (add_broker("ann"), add_broker("bo"), add_deputy("di").client)
    ann = broker.desk(scenes.open_meeting([broker], quorum: "majority"))
    _ = ann.add("A", `{"resolution":1,"for":600}`)
    scenes.close_polls(ann.meeting)
    expect result_of(ann.meeting, 1).ends_with("passing, settled")
    expect changes_to(ann.meeting).is_empty()

    keyed = ann.used_by(deputy.with_header("idempotency-key", "k"))
    for _ in 0..2 { expect keyed.set_entitlement(1200).status() == 200 }
    expect result_of(ann.meeting, 1).ends_with("failing, settled")
    added = json.encode(Entitlement { broker: bo.id, shares: 50 })
    for status in [201, 409] {
      expect inspector().post("{ann.meeting}/brokers", added).status() == status
    }

    expect changes_to(ann.meeting) == ["2 from 1000 to 1200 by 4", "3 from 0 to 50 by 1"]
    expect ann.client.get("{ann.meeting}/register-changes").status() == 403
    expect changes_to(scenes.open_meeting([broker, bo])).is_empty()
    expect inspector().get("/meetings/99/register-changes").status() == 404
  })
}

test "a broker that's added after the closing can lose the quorum, until its shares are taken off" {
  with_server(() => {
    (ann, bo) = (add_broker("ann"), add_broker("bo"))
    meeting = scenes.open_meeting([bo], quorum: "majority")
    _ = bo.desk(meeting).add("A", `{"resolution":1,"for":600}`)
    scenes.close_polls(meeting)

    expect inspector().post("{meeting}/brokers", `{"broker":2,"shares":200}`).status() == 201
    expect scenes.quorum_of(meeting) == "600 of 1200 present, 601 needed: missed, settled"
    expect result_of(meeting, 1).ends_with("failing, settled")
    expect inspector().get("{meeting}/attendance").json_at("items")
      == `[{"broker":2,"entitlement":200,"present":0},{"broker":3,"entitlement":1000,"present":600}]`

    _ = ann.desk(meeting).used_by(inspector()).set_entitlement(0)
    expect scenes.quorum_of(meeting) == "600 of 1000 present, 501 needed: met, settled"
    expect result_of(meeting, 1).ends_with("passing, settled")
    expect changes_to(meeting) == ["2 from 0 to 200 by 1", "2 from 200 to 0 by 1"]
  })
}

test "changes are paged oldest first, with their times, even one that changes no figure" {
  with_server(() => {
    desk = lone_desk().used_by(inspector())
    _ = desk.set_entitlement(1000)
    expect desk.set_entitlement(-1).status() == 400
    scenarios.wait(1h)
    _ = desk.set_entitlement(0)

    first = inspector().get("{desk.meeting}/register-changes?limit=1")
    expect first.int_at("items.size") == 1 and first.int_at("items.0.shares") == 1000
    expect first.text_at("items.0.changed_at").starts_with("2027-03-01T09:")
    second = inspector().get("{desk.meeting}/register-changes?after={first.text_at("next")}")
    changed_at = second.text_at("items.0.changed_at")
    expect changed_at.starts_with("2027-03-01T10:")
    fields = `"broker":2,"old_shares":1000,"shares":0,"changed_by":1`
    expect second.json_at("items") == "[\{{fields},\"changed_at\":\"{changed_at}\"}]"
  })
}

test "changes that race each other and the closing are each recorded, and lead to the register" {
  with_server(() => {
    (ann, bo, cy) = (add_broker("ann"), add_broker("bo"), add_broker("cy"))
    (meeting, callers) = (scenes.open_meeting([ann, bo]), [inspector(), add_deputy("di").client])
    added = json.encode(Entitlement { broker: cy.id, shares: 50 })
    statuses = tasks.map_index(6, i => {
      caller = callers[i % 2]
      match i {
        0 => caller.post("{meeting}/close", "").status()
        1 => caller.post("{meeting}/brokers", added).status()
        2 => bo.desk(meeting).used_by(caller).set_entitlement(i).status()
        else => ann.desk(meeting).used_by(caller).set_entitlement(i).status()
      }
    })

    expect statuses == [204, 201, 200, 200, 200, 200]
    changes = changes_to(meeting)
    expect changes.size == 5 and changes.has("3 from 1000 to 2 by 1")
    expect changes.has("4 from 0 to 50 by 5")

    var shares = 1000
    for change in changes.filter(each => each.starts_with("2 ")) {
      shares = [3, 4, 5].first_where(i => change == "2 from {shares} to {i} by {[1, 5][i % 2]}")
        else panic("each change starts from the last one's figure")
    }

    expect ann.desk(meeting).get().int_at("entitlement") == shares
  })
}

test "whatever fails, a new entitlement that's sent again is recorded once" {
  set_time_limit(5m)
  with_server(() => {
    desk = lone_desk().used_by(inspector().with_header("idempotency-key", "k"))
    _ = simulate(() => desk.set_entitlement(1200))
    expect desk.set_entitlement(1200).int_at("entitlement") == 1200
    expect changes_to(desk.meeting) == ["2 from 1000 to 1200 by 1"]
  })
}
