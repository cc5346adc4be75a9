// A correction is a replacement that says which form it replaces.
import json
import keys
import tasks
import server/scenarios
import ./scenes {
  Desk, add_broker, inspector, lone_desk, quorum_of, refusal, result_of, with_server,
}

with scenarios, keys.Keys, keys.KeyChecks = scenes.server_keys()

fn line(in_favor: Int, against: Int, abstain: Int, on: Int = 1) -> Text {
  marks = json.object().put("for", in_favor).put("against", against).put("abstain", abstain)
  marks.put("resolution", on).finish()
}

fn on_both(in_favor: Int, against: Int) -> Text {
  "{line(in_favor, against, 0)},{line(in_favor, against, 0, on: 2)}"
}

fn standing(desk: Desk, resolution: Int) -> List<Int> {
  shown = desk.get("/resolutions/{resolution}")
  List.filled_by(shown.int_at("proxies.size"), at => shown.int_at("proxies.{at}.proxy"))
}

test "a correction takes the place of one form, until it's withdrawn" {
  with_server(() => {
    ann = lone_desk()
    _ = ann.add("A", on_both(600, 0))
    _ = ann.add("B", on_both(0, 300))
    expect ann.correct(2, "C", on_both(0, 250)).status() == 201
    for resolution in 1..=2 {
      expect ann.position(resolution) == "600/250/0, 0 held, 150 unvoted"
      expect standing(ann, resolution) == [1, 3]
    }

    listed = ann.get("/proxies")
    expect listed.int_at("items.2.replaces") == 2
      and listed.text_at("items.2.kind") == "replacement"
    expect ann.get("/proxies/3").int_at("replaces") == 2
    for number in 1..=2 {
      expect not listed.json_at("items.{number - 1}").contains("replaces")
      expect not ann.get("/proxies/{number}").contains("replaces")
    }

    expect ann.withdraw(3).status() == 200
    for resolution in 1..=2 {
      expect ann.position(resolution) == "600/300/0, 0 held, 100 unvoted"
    }
  })
}

test "a newer correction takes the place of an earlier one, and outlasts the old form" {
  with_server(() => {
    ann = lone_desk()
    _ = ann.add("A", line(600, 0, 0))
    _ = ann.add("B", line(0, 300, 0))
    _ = ann.correct(2, "C", line(0, 250, 0))
    _ = ann.correct(2, "D", line(0, 0, 100))
    for number in [3, 2, 4] {
      expect ann.position(1) == "600/0/100, 0 held, 300 unvoted"
      expect ann.withdraw(number).status() == 200
    }

    expect ann.position(1) == "600/0/0, 0 held, 400 unvoted"
  })
}

test "a correction doesn't get the old form's turn" {
  with_server(() => {
    ann = lone_desk()
    _ = ann.add("A", line(700, 0, 0))
    _ = ann.add("B", line(0, 500, 0))
    expect ann.position(1) == "700/300/0, 200 held, 0 unvoted"
    _ = ann.correct(1, "C", line(600, 0, 0))
    expect ann.position(1) == "500/500/0, 100 held, 0 unvoted"
    expect standing(ann, 1) == [2, 3] and ann.get("/resolutions/1").int_at("proxies.1.held") == 100
  })
}

test "a ruling stays with the form that it was made on" {
  with_server(() => {
    ann = lone_desk()
    _ = ann.add("A", line(700, 0, 0))
    _ = ann.add("B", line(0, 500, 0))
    expect ann.used_by(inspector()).strike(2, 1, `{"against":200}`).status() == 201
    _ = ann.correct(2, "C", line(0, 100, 0))
    expect ann.position(1) == "700/100/0, 0 held, 200 unvoted"
    expect inspector().get("{ann.meeting}/results").int_at("resolutions.0.overstruck") == 0
    _ = ann.withdraw(3)
    expect ann.position(1) == "700/300/0, 0 held, 0 unvoted"
  })
}

test "a ruling on another form outlasts the correction that led to it, and shows as overstruck" {
  with_server(() => {
    ann = lone_desk()
    _ = ann.add("A", line(700, 0, 0))
    _ = ann.add("B", line(0, 200, 0))
    _ = ann.correct(2, "C", line(0, 500, 0))
    expect ann.used_by(inspector()).strike(1, 1, `{"for":200}`).status() == 201
    _ = ann.withdraw(3)
    expect ann.position(1) == "500/200/0, 0 held, 300 unvoted"
    expect inspector().get("{ann.meeting}/results").int_at("resolutions.0.overstruck") == 200
  })
}

test "a plain replacement wipes corrections too, and what it has wiped can't be corrected" {
  with_server(() => {
    ann = lone_desk()
    _ = ann.add("A", line(600, 0, 0))
    _ = ann.add("B", line(0, 300, 0))
    _ = ann.correct(2, "C", line(0, 250, 0))
    _ = ann.replace("D", line(0, 0, 50))
    expect ann.position(1) == "0/0/50, 0 held, 950 unvoted"
    expect not ann.get("/proxies/4").contains("replaces")
    expect refusal(ann.correct(1, "E", line(550, 0, 0))) == "409 not_replaceable"
    _ = ann.withdraw(4)
    expect ann.position(1) == "600/250/0, 0 held, 150 unvoted"
    expect ann.correct(1, "E", line(550, 0, 0)).int_at("number") == 5
    expect ann.position(1) == "550/250/0, 0 held, 200 unvoted"
  })
}

test "only an additional form can be corrected, by a replacement, while the polls are open" {
  with_server(() => {
    ann = lone_desk()
    _ = ann.add("A", line(100, 0, 0))
    _ = ann.pass("B", `{"resolution":1,"shares":100}`)
    _ = ann.add("C", line(0, 100, 0))
    _ = ann.withdraw(3)
    expect ann.correct(1, "D", line(50, 0, 0)).status() == 201
    for number in [2, 3, 4, 5, 0, -1, Int.min_value(), Int.max_value()] {
      expect refusal(ann.correct(number, "E", line(1, 0, 0))) == "409 not_replaceable"
    }

    bad_fields = [
      `"kind":"additional","replaces":1,"lines":[{"resolution":1}]`,
      `"kind":"legal","attendee":"Cy","replaces":1,"lines":[{"resolution":1,"shares":1}]`,
      `"kind":"replacement","replaces":null,"lines":[{"resolution":1}]`,
      `"kind":"replacement","replaces":"A","lines":[{"resolution":1}]`,
    ]

    for fields in bad_fields {
      expect ann.client.post("{ann.path}/proxies", "\{\"reference\":\"E\",{fields}}").status()
        == 400
    }

    expect ann.get("/proxies").int_at("items.size") == 4
    expect ann.position(1) == "50/0/0, 0 held, 950 unvoted"
    scenes.close_polls(ann.meeting)
    expect refusal(ann.correct(1, "E", line(1, 0, 0))) == "409 closed"
  })
}

test "a correction with several faults is refused for the first that's checked" {
  with_server(() => {
    ann = lone_desk()
    _ = ann.add("X", line(100, 0, 0))
    expect refusal(ann.correct(9, "X", line(1, 0, 0, on: 3))) == "400 unknown_resolution"
    expect refusal(ann.correct(9, "X", line(1, 0, 0))) == "409 not_replaceable"
    expect refusal(ann.correct(1, "X", line(1, 0, 0))) == "409 duplicate"
    scenes.close_polls(ann.meeting)
    expect refusal(ann.correct(9, "X", line(1, 0, 0, on: 3))) == "409 closed"
    expect ann.get("/proxies").int_at("items.size") == 1
  })
}

test "a correction can lose the quorum" {
  with_server(() => {
    broker = add_broker("ann")
    body = scenes.meeting_body([(broker.id, 1000)], scenes.plain_agenda(1), "majority")
    _ = inspector().post("/meetings", body)
    ann = broker.desk("/meetings/1")
    _ = ann.add("A", line(400, 0, 0))
    _ = ann.add("B", line(200, 0, 0))
    expect quorum_of(ann.meeting) == "600 of 1000 present, 501 needed: met, settled"
    expect result_of(ann.meeting, 1) == "600/0/0, 0 held, 400 unvoted: passing, settled"
    _ = ann.correct(2, "C", line(100, 0, 0))
    expect quorum_of(ann.meeting) == "500 of 1000 present, 501 needed: missed"
    expect result_of(ann.meeting, 1) == "500/0/0, 0 held, 500 unvoted: failing"
  })
}

test "a correction affects only the resolutions that it names" {
  with_server(() => {
    ann = lone_desk()
    _ = ann.add("A", on_both(600, 0))
    _ = ann.correct(1, "B", line(500, 0, 0))
    expect standing(ann, 1) == [2] and standing(ann, 2) == [1]
    _ = ann.correct(1, "C", `{"resolution":2}`)
    expect ann.position(1) == "500/0/0, 0 held, 500 unvoted"
    expect ann.position(2) == "0/0/0, 0 held, 1000 unvoted"
  })
}

test "a form that's partly wiped can be corrected where it isn't" {
  with_server(() => {
    ann = lone_desk()
    _ = ann.add("A", on_both(600, 0))
    _ = ann.add("B", line(100, 0, 0))
    _ = ann.replace("C", line(0, 50, 0))
    expect refusal(ann.correct(1, "D", on_both(500, 0))) == "409 not_replaceable"
    expect refusal(ann.correct(2, "D", line(500, 0, 0, on: 2))) == "409 not_replaceable"
    expect refusal(ann.correct(3, "D", line(0, 40, 0))) == "409 not_replaceable"
    expect ann.correct(1, "D", line(500, 0, 0, on: 2)).status() == 201
    expect standing(ann, 1) == [3] and standing(ann, 2) == [4]
  })
}

// Form 1 names only resolution 1, its correction names both, and form 3 is a plain replacement.
fn wiped_after_correction(wiped_on: Int) -> Desk {
  ann = lone_desk()
  _ = ann.add("A", line(600, 0, 0))
  _ = ann.correct(1, "B", on_both(600, 0))
  expect ann.replace("C", line(0, 400, 0, on: wiped_on)).int_at("number") == 3
  ann
}

// Describes the votes for and against on both resolutions, as in "600/0 and 0/400".
fn counts(desk: Desk) -> Text {
  results = inspector().get("{desk.meeting}/results")
  [0, 1]
    .map(at => {
      counted = "resolutions.{at}.counted"
      "{results.int_at("{counted}.for")}/{results.int_at("{counted}.against")}"
    })
    .join(" and ")
}

test "a form can't be corrected where its earlier correction has been wiped" {
  with_server(() => {
    ann = wiped_after_correction(wiped_on: 2)
    expect refusal(ann.correct(1, "D", on_both(550, 0))) == "409 not_replaceable"
    expect ann.get("/proxies").int_at("items.size") == 3 and counts(ann) == "600/0 and 0/400"
    expect ann.correct(1, "D", line(550, 0, 0)).status() == 201
    expect counts(ann) == "550/0 and 0/400"
  })
}

test "a form isn't wiped by a withdrawn replacement, or through a withdrawn correction" {
  with_server(() => {
    (withdrawn, expected) = each((3, "550/0 and 550/0"), (2, "550/0 and 550/400"))
    ann = wiped_after_correction(wiped_on: 2)
    _ = ann.withdraw(withdrawn)
    expect ann.correct(1, "D", on_both(550, 0)).status() == 201
    expect counts(ann) == expected
  })
}

test "a form whose own lines are wiped can be corrected while its correction's votes stand" {
  with_server(() => {
    ann = wiped_after_correction(wiped_on: 1)
    expect ann.correct(1, "D", line(550, 0, 0, on: 2)).status() == 201
    expect counts(ann) == "0/400 and 550/0"
    _ = ann.replace("E", line(0, 100, 0, on: 2))
    for lines in [line(1, 0, 0), line(1, 0, 0, on: 2), on_both(1, 0)] {
      expect refusal(ann.correct(1, "F", lines)) == "409 not_replaceable"
    }
  })
}

test "a correction can't name a form in another book" {
  with_server(() => {
    (ann, bo) = (add_broker("ann"), add_broker("bo"))
    desk = ann.desk(scenes.open_meeting([ann, bo]))
    _ = desk.add("A", line(600, 0, 0))
    for other in [bo.desk(desk.meeting), ann.desk(scenes.open_meeting([ann]))] {
      expect refusal(other.correct(1, "B", line(1, 0, 0))) == "409 not_replaceable"
    }
  })
}

test "of corrections that are sent at once, just the last to be received stands" {
  with_server(() => {
    ann = lone_desk()
    _ = ann.add("A", line(600, 0, 0))
    _ = ann.add("B", line(0, 300, 0))
    desks = [ann, ann.used_by(inspector())]
    numbers =
      tasks.map_index(4, i => desks[i % 2].correct(2, "C{i}", line(0, i, 0)).int_at("number"))
    expect numbers.sorted() == [3, 4, 5, 6] and standing(ann, 1) == [1, 6]
    last = numbers.find(6) else panic("one of them is the last")
    expect result_of(ann.meeting, 1)
      == "600/{last}/0, 0 held, {400 - last} unvoted: passing, settled"
  })
}

test "a correction that races a plain replacement is wiped or refused" {
  with_server(() => {
    ann = lone_desk()
    _ = ann.add("A", line(600, 0, 0))
    desks = [ann, ann.used_by(inspector())]
    corrects_at = each(0, 1)
    replies = tasks.map_index(2, i => {
      if i == corrects_at {
        desks[i].correct(1, "B", line(500, 0, 0))
      } else {
        desks[i].replace("C", line(0, 50, 0))
      }
    })

    if replies[1 - corrects_at].int_at("number") == 2 {
      expect refusal(replies[corrects_at]) == "409 not_replaceable"
    } else {
      expect replies[corrects_at].int_at("number") == 2
    }

    expect result_of(ann.meeting, 1) == "0/50/0, 0 held, 950 unvoted: failing"
  })
}
