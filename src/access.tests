// Plays the same meetings twice, with Ann's votes and without them, and compares byte for byte all
// that Bo is sent.
import keys
import server/scenarios
import server/two_worlds
import ./model { Action, ModelBook }
import ./scenes { Desk, add_broker, inspector, meeting_body, with_server }

with scenarios, Keys, keys.KeyChecks = scenes.server_keys()

// Takes an overvoted book through every kind of change. Each book gets the same references.
fn fill(desk: Desk) {
  actions: List<Action> = [
    :file(:additional, :both, [4, 3, 2]),
    :file(:legal, :both, [2, 2, 2]),
    :ballot(0, 1, [1, 5, 0]),
    :strike(1, 1, 0, 1),
    :file(:replacement, :second, [6, 0, 0]),
    :withdraw(0, by_broker: true),
    :withdraw(1, by_broker: true),
    :correct(2, :first, [5, 6, 1]),
    :file_again(0),
  ]

  var book = ModelBook {}
  for action in actions { book.act(desk, action) }
}

// After the scene, this has Bo try every route by itself, including any that are added later.
test "nothing that a broker is told depends on another's votes, before or after the closing" {
  set_time_limit(5m)
  two_worlds.run(with_server, worlds => {
    (ann, bo) = (add_broker("ann"), add_broker("bo"))
    body = meeting_body([(ann.id, 10), (bo.id, 10)], quorum: "majority")
    meetings =
      List.filled_by(2, _ => "/meetings/{inspector().post("/meetings", body).int_at("id")}")

    _ = worlds.secretly(owner: ann.client, outsiders: [bo.client], () => {
      for meeting in meetings { fill(ann.desk(meeting)) }
      ann.desk(meetings[0]).get()
    })

    for meeting in meetings { fill(bo.desk(meeting)) }
    scenes.close_polls(meetings[1])

    // Each of these has a different answer for Ann: it's withdrawn, refused or not found.
    for meeting in meetings {
      for number in [1, 2, 5] { _ = ann.desk(meeting).used_by(bo.client).withdraw(number) }
    }
  })
}
