import keys
import tasks
import server/scenarios
import server/test_db
import ./scenes { add_broker, inspector, lone_desk, open_meeting, refusal, result_of, with_server }

with scenarios, keys.Keys, keys.KeyChecks = scenes.server_keys()

const for_100: Str = `{"resolution":1,"for":100}`

test "proxies are numbered as they come, and kept as they were filed" {
  with_server(() => {
    ann = lone_desk()
    expect ann.add("A", for_100).int_at("number") == 1
    lines = `{"resolution":2,"against":7,"abstain":3},{"resolution":1}`
    expect ann.used_by(inspector()).replace("B", lines).int_at("number") == 2

    shown = ann.get("/proxies/2")
    expect shown.text_at("kind") == "replacement" and shown.int_at("filed_by") == 1
    expect shown.json_at("lines.1") == `{"resolution":2,"for":0,"against":7,"abstain":3}`
    expect ann.get("/proxies").text_at("items.0.reference") == "A"
    expect ann.get("/proxies/3").status() == 404
  })
}

test "a form with a bad line is refused whole" {
  with_server(() => {
    ann = lone_desk()
    expect refusal(ann.add("A", "{for_100},{for_100}")) == "400 repeated"
    expect refusal(ann.add("A", for_100 + `,{"resolution":3}`)) == "400 unknown_resolution"
    expect refusal(ann.add("A", `{"resolution":0}`)) == "400 unknown_resolution"

    bad_lines = [
      "",
      `{"resolution":1,"for":-1}`,
      `{"resolution":1,"for":1.5}`,
      `{"resolution":1,"fro":100}`,
      `{"resolution":1,"for":1000000000000,"against":1}`,
    ]

    for lines in bad_lines { expect ann.add("A", lines).status() == 400 }
    expect ann.get("/proxies").int_at("items.size") == 0
  })
}

test "a form that's sent twice at once is filed once" {
  with_server(() => {
    ann = lone_desk()
    statuses = tasks.map_index(2, _ => ann.add("A", for_100).status())
    expect statuses.sorted() == [201, 409]
    expect refusal(ann.add("A", for_100)) == "409 duplicate"
  })
}

test "a reference stays used once its form is withdrawn, but only for that broker and meeting" {
  with_server(() => {
    (ann, bo) = (add_broker("ann"), add_broker("bo"))
    desk = ann.desk(open_meeting([ann, bo]))
    _ = desk.add("A", for_100)
    expect desk.withdraw(1).status() == 200
    expect refusal(desk.add("A", for_100)) == "409 duplicate"
    expect bo.desk(desk.meeting).add("A", for_100).status() == 201
    expect ann.desk(open_meeting([ann])).add("A", for_100).status() == 201
  })
}

test "a broker that repeats another's request and idempotency key isn't sent that reply" {
  with_server(() => {
    (ann, bo) = (add_broker("ann"), add_broker("bo"))
    (meeting, bos_client) = (open_meeting([ann, bo]), bo.client.with_header("idempotency-key", "k"))
    desk = ann.desk(meeting).used_by(ann.client.with_header("idempotency-key", "k"))
    expect desk.add("A", for_100).status() == 201
    expect desk.used_by(bos_client).add("A", for_100).status() == 404
    expect bo.desk(meeting).used_by(bos_client).add("A", for_100).status() == 201
    expect result_of(meeting, 1) == "200/0/0, 0 held, 1800 unvoted: passing"
  })
}

test "another broker's book can't be found" {
  with_server(() => {
    (ann, bo) = (add_broker("ann"), add_broker("bo"))
    desk = ann.desk(open_meeting([ann, bo]))
    expect desk.add("A", for_100).status() == 201
    expect desk.used_by(bo.client).add("B", for_100).status() == 404
    expect desk.used_by(bo.client).get("/proxies/1").status() == 404
    expect bo.desk(open_meeting([ann])).add("B", for_100).status() == 404
  })
}

test "withdrawing a proxy makes room for the shares that were held" {
  with_server(() => {
    ann = lone_desk()
    _ = ann.add("A", `{"resolution":1,"for":700}`)
    _ = ann.add("B", `{"resolution":1,"against":500}`)
    expect ann.withdraw(1).status() == 200
    expect result_of(ann.meeting, 1) == "0/500/0, 0 held, 500 unvoted: failing, settled"

    expect ann.used_by(inspector()).withdraw(1).status() == 200
    expect ann.get("/proxies/1").int_at("withdrawn_by") == 2
    expect ann.withdraw(3).status() == 404
  })
}

test "withdrawing a replacement brings back what it replaced" {
  with_server(() => {
    ann = lone_desk()
    _ = ann.add("A", for_100)
    _ = ann.replace("B", `{"resolution":1}`)
    expect ann.position(1) == "0/0/0, 0 held, 1000 unvoted"
    _ = ann.withdraw(2)
    expect ann.position(1) == "100/0/0, 0 held, 900 unvoted"
  })
}

test "a legal proxy takes its shares from the broker, and outlasts a replacement" {
  with_server(() => {
    ann = lone_desk()
    _ = ann.add("A", `{"resolution":1,"for":1000},{"resolution":2,"for":1000}`)
    expect ann.pass("B", `{"resolution":1,"shares":200}`).status() == 201
    expect ann.position(1) == "800/0/0, 200 held, 200 unvoted"
    expect ann.position(2) == "1000/0/0, 0 held, 0 unvoted"

    _ = ann.replace("C", `{"resolution":1,"for":900}`)
    expect ann.position(1) == "800/0/0, 100 held, 200 unvoted"
    expect ann.get("/proxies/2").text_at("attendee") == "Cy"
    expect ann.get("/proxies/2").json_at("lines") == `[{"resolution":1,"shares":200}]`
  })
}

test "a form's lines have to suit its kind" {
  with_server(() => {
    ann = lone_desk()
    expect ann.pass("A", for_100).status() == 400
    expect ann.add("A", `{"resolution":1,"shares":100}`).status() == 400
    expect ann.file("legal", "A", `{"resolution":1,"shares":100}`).status() == 400  // No attendee.
  })
}

test "forms that wait for a book are timed in the order that they take effect" {
  with_server(() => {
    ann = lone_desk()
    floor = ann.used_by(inspector())
    _ = tasks.all(
      () => tasks.map_index(4, i => ann.replace("sent {i}", for_100)),
      () => List.filled_by(4, i => floor.replace("handed in {i}", for_100)),
    )

    expect test_db.rows("select string_agg(number::text, ' ' order by filed_at, number) from proxy")
      == [[some("1 2 3 4 5 6 7 8")]]
  })
}
