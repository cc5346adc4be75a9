// Compares the whole server with the plain model in model.tests.
import json
import keys
import server/db
import server/scenarios
import server/test_db
import ./database
import ./model {
  Action, ModelBasis, ModelBook, ModelQuorum, Named, Needed, Terms, as_figures, could_be_reversed,
  describe, is_carried, outstanding_in, overstruck_in, totals_of,
}
import ./scenes {
  AgendaItem, Desk, add_broker, figures, inspector, meeting_body, result_of, with_server,
}

with scenarios, keys.Keys, keys.KeyChecks = scenes.server_keys()

data Step { is_ann: Bool, action: Action }
type Steps = List<Step> where it.size <= 14

// So that few steps are wasted, Ann starts with an overvote and a legal proxy.
const opening: List<Step> = [
  Step { is_ann: true, action: :file(:additional, :both, [3, 3, 2]) },
  Step { is_ann: true, action: :file(:legal, :both, [3, 3, 3]) },
]

fn compare_book(desk: Desk, book: ModelBook) {
  shown = desk.get()
  for resolution in 1..=2 {
    expect figures(shown, "resolutions.{resolution - 1}") == describe([book], resolution)

    (breakdown, parts) = (desk.get("/resolutions/{resolution}"), book.parts(resolution))
    expect breakdown.int_at("proxies.size") == parts.size
    for at, part in parts {
      expect breakdown.int_at("proxies.{at}.proxy") == part.proxy
      expect figures(breakdown, "proxies.{at}") == as_figures(part.amounts, part.unvoted)
    }
  }
}

fn compare_results(books: [ModelBook], terms: Terms) {
  results = inspector().get("/meetings/1/results")
  expect results.json_at("is_open") == "{books[0].is_open}"
  present = books.sum(book => book.present())
  expect results.int_at("attendance.register") == books.sum(book => book.entitlement)
  expect results.int_at("attendance.present") == present
  expect results.int_at("attendance.needed") == model.needed_for(terms.quorum, books)
  is_met = model.is_quorate(terms.quorum, books)
  is_quorum_settled = model.is_quorum_settled(terms.quorum, books)
  expect results.json_at("attendance.is_met") == "{is_met}"
  expect results.json_at("attendance.is_settled") == "{is_quorum_settled}"

  for at, needed in [Needed.majority, terms.special] {
    (path, resolution) = ("resolutions.{at}", at + 1)
    expect figures(results, path) == describe(books, resolution)
    expect results.int_at("{path}.overstruck") == overstruck_in(books, resolution)
    expect results.int_at("{path}.outstanding") == outstanding_in(books, resolution)
    expect results.int_at("{path}.non_votes") == present - totals_of(books, resolution)[..3].sum()

    // It's settled if it comes out the same whichever of the vote and the quorum are reversed.
    carried = is_carried(books, needed, terms.basis, totals_of(books, resolution))
    votes = [carried, carried != could_be_reversed(books, resolution, needed, terms.basis)]
    quorums = [is_met, is_met == is_quorum_settled]
    is_passing = carried and is_met
    expect results.json_at("{path}.is_passing") == "{is_passing}"
    expect results.json_at("{path}.is_settled")
      == "{votes.all(vote => quorums.all(quorum => (vote and quorum) == is_passing))}"
  }
}

// A report lists each broker and resolution that has any `shares`, which it calls `field`.
fn compare_list(
  report: Str,
  field: Str,
  ids: [Int],
  books: [ModelBook],
  shares: fn(ModelBook, Int) -> Int,
) {
  var items = List<Text>()
  for at, book in books {
    for resolution in 1..=2 {
      amount = shares(book, resolution)
      if amount == 0 { continue }
      item = json.object().put("broker", ids[at]).put("resolution", resolution)
      items.push(item.put("entitlement", book.entitlement).put(field, amount).finish())
    }
  }

  expect inspector().get("/meetings/1/{report}").json_at("items") == "[{items.join(",")}]"
}

fn compare_lists(ids: [Int], books: [ModelBook]) {
  compare_list("overvotes", "held", ids, books, (book, resolution) => book.count(resolution)[3])
  compare_list(
    "overstruck",
    "overstruck",
    ids,
    books,
    (book, resolution) => book.overstruck(resolution),
  )

  attending = List.filled_by(books.size, at => {
    item = json.object().put("broker", ids[at]).put("entitlement", books[at].entitlement)
    item.put("present", books[at].present()).finish()
  })

  expect inspector().get("/meetings/1/attendance").json_at("items") == "[{attending.join(",")}]"
}

fn verdicts(meeting: Str) -> [Text; 3] {
  [scenes.quorum_of(meeting), result_of(meeting, 1), result_of(meeting, 2)]
}

// Withdraws each ruling whose shares the entitlement has room for. That mustn't reverse a quorum or
// a result that's settled, whatever the model takes to be outstanding.
fn give_back_what_fits(desk: Desk, edit book: ModelBook) {
  for at, ruling in copy book.rulings {
    var without = copy book
    without.rulings[at].is_withdrawn = true
    if without.count(ruling.resolution)[3] > 0 { continue }

    before = verdicts(desk.meeting)
    expect desk.used_by(inspector()).withdraw_ruling(at + 1).status() == 200
    for which, after in verdicts(desk.meeting) {
      expect not before[which].ends_with("settled") or before[which].cut(':').1 == after.cut(':').1
    }

    book = without
  }
}

// Ann's and Bo's books in meeting 1, on the server and in the model.
data Game { ids: List<Int>, desks: List<Desk>, books: List<ModelBook> }

fn new_game(terms: Terms, bos_shares: Int) -> Game {
  brokers = [add_broker("ann"), add_broker("bo")]
  agenda = [
    AgendaItem { basis: terms.basis.name },
    AgendaItem { basis: terms.basis.name, threshold: terms.special.name },
  ]

  quorum = if terms.quorum is :nobody { "none" } else { terms.quorum.name }
  body = meeting_body([(brokers[0].id, 10), (brokers[1].id, bos_shares)], agenda, quorum)
  expect inspector().post("/meetings", body).status() == 201
  Game {
    ids: brokers.map(broker => broker.id),
    desks: brokers.map(broker => broker.desk("/meetings/1")),
    books: [ModelBook {}, ModelBook { entitlement: bos_shares }],
  }
}

fn Step.who(self) -> Int {
  if @is_ann { 0 } else { 1 }
}

fn Game.act(edit self, step: Step) { @books[step.who()].act(@desks[step.who()], step.action) }

// The second time, this changes nothing.
fn Game.close_polls(edit self) {
  scenes.close_polls("/meetings/1")
  for edit book in @books { book.is_open = false }
}

// The polls close after `steps`, and `late_steps` follow.
fn play(steps: [Step], late_steps: [Step], terms: Terms, bos_shares: Int) {
  with_server(() => {
    var game = new_game(terms, bos_shares)
    for phase in [copy steps, copy late_steps] {
      for step in phase {
        game.act(step)
        compare_book(game.desks[step.who()], game.books[step.who()])
        compare_results(game.books, terms)
        compare_lists(game.ids, game.books)
      }

      game.close_polls()
      compare_results(game.books, terms)
    }

    for at, desk in game.desks { give_back_what_fits(desk, edit game.books[at]) }
    compare_results(game.books, terms)
  })
}

type LateSteps = List<Step> where it.size <= 6
type Holding = Int where 0 <= it <= 30

test "statements and reports agree with a plain model after every step" (
  steps: Steps,
  late_steps: LateSteps,
  terms: Terms,
  bos_shares: Holding,
) {
  set_time_limit(120s)
  play(opening + steps, late_steps, terms, bos_shares)
}

fn ann(action: Action) -> Step { Step { is_ann: true, action } }
fn bo(action: Action) -> Step { Step { is_ann: false, action } }

// Ann's entitlement is 2, and rulings have struck the excess from her own lines and a legal
// proxy's.
fn ruled_opening() -> List<Step> {
  [
    ann(:set_entitlement(2)),
    ann(:file(:additional, :both, [2, 1, 0])),
    ann(:file(:legal, :both, [2, 0, 0])),
    ann(:ballot(0, 2, [2, 0, 0])),
    ann(:strike(1, 1, 0, 2)),
    ann(:strike(0, 1, 3, 1)),
    ann(:strike(1, 2, 1, 1)),
    ann(:strike(0, 2, 3, 2)),
  ]
}

type Actions = List<Action> where it.size <= 5

// The first test seldom gets as far as a ruling whose excess then goes away.
test "they agree whatever becomes of the excess that rulings have struck" (
  actions: Actions,
  late_actions: Actions,
  terms: Terms,
) {
  set_time_limit(120s)
  steps = ruled_opening() + actions.map(action => ann(action))
  play(steps, late_actions.map(action => ann(action)), terms, bos_shares: 0)
}

// Ann has an overvote in three additional forms, and has corrected two of them.
fn corrected_opening() -> List<Step> {
  [
    ann(:file(:additional, :both, [3, 2, 1])),
    ann(:file(:additional, :first, [0, 4, 0])),
    ann(:file(:additional, :both, [1, 3, 2])),
    ann(:strike(0, 1, 1, 2)),
    ann(:correct(2, :first, [4, 1, 1])),
    ann(:correct(1, :both, [2, 4, 0])),
    ann(:strike(0, 1, 1, 2)),
  ]
}

// Nor does it often get as far as a form that's corrected twice, or a ruling on a correction.
test "they agree whatever becomes of corrections and their forms" (
  actions: Actions,
  form: model.Item,
  named: Named,
  more_actions: Actions,
  late_actions: Actions,
  terms: Terms,
) {
  set_time_limit(120s)
  again: Action = :correct(form + 2, named, [1, 2, 3])
  steps = corrected_opening() + (actions + [again] + more_actions).map(action => ann(action))
  play(steps, late_actions.map(action => ann(action)), terms, bos_shares: 0)
}

// A form, its correction, a plain replacement and a second correction each name any resolutions.
test "they agree on which corrections a plain replacement rules out" {
  set_time_limit(120s)
  (filed, corrected) = (each(Named.all), each(Named.all))
  with_server(() => {
    broker = add_broker("ann")
    for replaced in Named.all {
      for corrected_again in Named.all {
        desk = broker.desk(scenes.open_meeting([broker]))
        var book = ModelBook { entitlement: 1000 }
        book.act(desk, :file(:additional, filed, [6, 0, 0]))
        book.act(desk, :correct(0, corrected, [5, 0, 0]))
        book.act(desk, :file(:replacement, replaced, [0, 4, 0]))
        book.act(desk, :correct(2, corrected_again, [3, 0, 0]))
        compare_book(desk, book)
      }
    }
  })
}

// Returns the steps of a close vote, and then those that decide it after the closing.
fn close_vote() -> (List<Step>, List<Step>) {
  steps = [
    ann(:ballot(0, 1, [6, 2, 0])),
    ann(:ballot(0, 2, [6, 3, 0])),
    ann(:withdraw(0, by_broker: true)),
    bo(:file(:additional, :both, [0, 3, 0])),
    bo(:file(:replacement, :second, [2, 0, 0])),
    bo(:file(:additional, :first, [2, 0, 0])),
    bo(:file_again(0)),
    ann(:file(:replacement, :both, [0, 3, 0])),
  ]

  late_steps: List<Step> = [
    bo(:file(:additional, :both, [4, 0, 0])),
    ann(:ballot(1, 1, [6, 0, 0])),
    bo(:withdraw(0, by_broker: true)),
    ann(:strike(0, 1, 1, 2)),
    ann(:strike(1, 2, 3, 2)),
    bo(:strike(2, 1, 1, 1)),
    ann(:withdraw_ruling(0)),
    ann(:withdraw(1, by_broker: false)),
    bo(:set_entitlement(6)),
  ]

  (opening + steps, late_steps)
}

// Generated steps may miss a result that turns or settles, or an action after the closing.
test "they agree through a close vote that's decided after the closing" {
  set_time_limit(120s)
  (steps, late_steps) = close_vote()
  terms = Terms {
    quorum: each(ModelQuorum.all),
    basis: each(ModelBasis.all),
    special: each(Needed.all),
  }

  play(steps, late_steps, terms, bos_shares: 4)
}

// ## The migration that works out overstruck shares

// Forgets the overstruck shares, and has the migration work them out as it does for old meetings.
fn remigrate_counts() {
  with db.Pool = db.new_pool(), db.Db = test_db.of_scene() {
    _ = db.execute("update stored_position set overstruck = 0")
    _ = db.execute("{database.fill_overstruck}")
  }
}

// Tries the migration before the closing, and again at the end. It's older than corrections, so
// those steps are left out.
fn try_migration(steps: [Step], late_steps: [Step], terms: Terms, bos_shares: Int) {
  with_server(() => {
    var game = new_game(terms, bos_shares)
    for phase in [copy steps, copy late_steps] {
      for step in phase {
        if step.action is not :correct(..) { game.act(step) }
      }

      remigrate_counts()
      compare_results(game.books, terms)
      compare_lists(game.ids, game.books)
      game.close_polls()
    }
  })
}

test "the migration agrees with the model on the overstruck shares" (
  steps: Steps,
  late_steps: LateSteps,
  terms: Terms,
  bos_shares: Holding,
) {
  set_time_limit(120s)
  first_steps = each(opening, corrected_opening())
  try_migration(first_steps + steps, late_steps, terms, bos_shares)
}

test "the migration agrees whatever becomes of the excess that rulings have struck" (
  actions: Actions,
  late_actions: Actions,
  terms: Terms,
) {
  set_time_limit(120s)
  steps = ruled_opening() + actions.map(action => ann(action))
  try_migration(steps, late_actions.map(action => ann(action)), terms, bos_shares: 0)
}

test "the migration agrees on the close vote" {
  (steps, late_steps) = close_vote()
  terms = Terms { quorum: :majority, basis: :cast, special: :two_thirds }
  try_migration(steps, late_steps, terms, bos_shares: 4)
}
