// Compares the server with a plain model, which uses none of its code.
import keys
import server/scenarios { kill, start }
import ./scenes { Desk, add_broker, figures, inspector, meeting_body, with_server }

with scenarios, keys.Keys, keys.KeyChecks = scenes.server_keys()

type Few = Int where 0 <= it <= 6
type Item = Int where 1 <= it <= 2
type Named = first | second | both
type FormKind = additional | replacement | legal

// An action picks a proxy or a ruling by counting back from the latest.
type Action =
  | file(kind: FormKind, named: Named, marks: [Few; 3])
  | withdraw(back: Few)
  | ballot(back: Few, resolution: Item, marks: [Few; 3])
  | strike(back: Few, resolution: Item, choice: Few, shares: Item)
  | withdraw_ruling(back: Few)
  | correct(entitlement: Few)
  | crash

data Step { is_ann: Bool, action: Action }
type Steps = List<Step> where it.size <= 14

// `amounts` has the votes for, against and abstaining, and then the shares that are passed.
data ModelLine { proxy: Int, kind: FormKind, resolution: Int, amounts: [Int; 4], ballot: [Int; 3] }
data ModelRuling { proxy: Int, resolution: Int, choice: Int, shares: Int, is_withdrawn: Bool }

data ModelBook {
  entitlement: Int = 10,
  filed: Int = 0,
  lines: List<ModelLine> = [],  // A withdrawn proxy's are deleted.
  rulings: List<ModelRuling> = [],
}

fn ModelBook.after_rulings(self, filed: ModelLine) -> ModelLine {
  var line = copy filed
  for ruling in @rulings {
    if ruling.proxy == line.proxy
        and ruling.resolution == line.resolution
        and not ruling.is_withdrawn {
      line.amounts[ruling.choice] -= ruling.shares
    }
  }

  line
}

fn ModelBook.standing(self, resolution: Int) -> List<ModelLine> {
  var passes = List<ModelLine>(), own = List<ModelLine>()
  for line in @lines.filter(each => each.resolution == resolution) {
    if line.kind is :replacement { own.clear() }
    if line.kind is :legal {
      passes.push(@after_rulings(line))
    } else {
      own.push(@after_rulings(line))
    }
  }

  passes + own
}

// Returns the shares counted for, against and abstaining, and then those held.
fn ModelBook.count(self, resolution: Int) -> [Int; 4] {
  var totals = [0; 4], room = @entitlement
  for line in @standing(resolution) {
    granted = min(line.amounts.sum(), room)
    room -= granted
    totals[3] += line.amounts.sum() - granted

    marks = if line.kind is :legal { line.ballot[..] } else { line.amounts[..3] }
    var left = min(granted, marks.sum())
    for choice in 0..3 {
      kept = if left == 0 { 0 } else { marks[choice] * left / marks[choice..].sum() }
      totals[choice] += kept
      left -= kept
    }
  }

  totals
}

fn describe(books: [ModelBook], resolution: Int) -> Text {
  totals = List.filled_by(4, at => books.sum(book => book.count(resolution)[at]))
  unvoted = books.sum(book => book.entitlement) - totals[..3].sum()
  "{totals[0]}/{totals[1]}/{totals[2]}, {totals[3]} held, {unvoted} unvoted"
}

fn vote_line(resolution: Int, marks: [Few; 3]) -> Text {
  json.object()
    .put("resolution", resolution)
    .put("for", marks[0])
    .put("against", marks[1])
    .put("abstain", marks[2])
    .finish()
}

fn ModelBook.file(edit self, desk: Desk, kind: FormKind, named: Named, marks: [Few; 3]) {
  @filed += 1
  is_legal = kind is :legal
  amounts: [Int; 4] = if is_legal {
    [0, 0, 0, marks.sum()]
  } else {
    [marks[0], marks[1], marks[2], 0]
  }

  var sent = List<Text>()
  for resolution in 1..=2 {
    if named == (if resolution == 1 { Named.second } else { Named.first }) { continue }
    @lines.push(ModelLine { proxy: @filed, kind, resolution, amounts, ballot: [0; 3] })
    pass_line = json.object().put("resolution", resolution).put("shares", amounts[3]).finish()
    sent.push(if is_legal { pass_line } else { vote_line(resolution, marks) })
  }

  (reference, lines) = ("form {@filed}", sent.join(","))
  reply = if is_legal {
    desk.pass(reference, lines)
  } else {
    desk.file(kind.name, reference, lines)
  }

  expect reply.int_at("number") == @filed
}

// Counts back from the last of `size` things. If there are none, it's a number that isn't found.
fn pick(size: Int, back: Int) -> Int {
  if size == 0 { 1 } else { size - back % size }
}

// Takes an action on both the model and the server.
fn ModelBook.act(edit self, desk: Desk, action: Action) {
  match action {
    :file(kind, named, marks) => @file(desk, kind, named, marks)
    :withdraw(back) => {
      number = pick(@filed, back)
      expect desk.withdraw(number).status() == if @filed > 0 { 200 } else { 404 }
      @lines.retain(line => line.proxy != number)
    }
    :ballot(back, resolution, marks) => {
      number = pick(@filed, back)
      fits = @standing(resolution).any(line => {
        line.proxy == number and line.kind is :legal and marks.sum() <= line.amounts[3]
      })

      status = desk.ballot(number, vote_line(resolution, marks)).status()
      expect status == if fits { 200 } else if @filed > 0 { 409 } else { 404 }
      for edit line in @lines {
        if fits and line.proxy == number and line.resolution == resolution {
          line.ballot = [marks[0], marks[1], marks[2]]
        }
      }
    }
    :strike(back, resolution, any_choice, shares) => {
      (number, choice) = (pick(@filed, back), any_choice % 4)
      fits = shares <= @count(resolution)[3]
        and @standing(resolution)
          .any(line => line.proxy == number and line.amounts[choice] >= shares)

      struck = json.object().put(["for", "against", "abstain", "shares"][choice], shares).finish()
      expect desk.strike(number, resolution, struck).status() == if fits { 201 } else { 409 }
      if fits {
        @rulings.push(ModelRuling {
          proxy: number,
          resolution,
          choice,
          shares,
          is_withdrawn: false,
        })
      }
    }
    :withdraw_ruling(back) => {
      number = pick(@rulings.size, back)
      expect desk.withdraw_ruling(number).status() == if @rulings.is_empty() { 404 } else { 200 }
      if not @rulings.is_empty() { @rulings[number - 1].is_withdrawn = true }
    }
    :correct(entitlement) => {
      expect desk.set_entitlement(entitlement).status() == 200
      @entitlement = entitlement
    }
    :crash => {
      kill()
      start([])
    }
  }
}

// So that few steps are wasted, Ann starts with an overvote and a legal proxy.
const opening: List<Step> = [
  Step { is_ann: true, action: :file(:additional, :both, [3, 3, 2]) },
  Step { is_ann: true, action: :file(:legal, :both, [3, 3, 3]) },
]

test "statements and results agree with a plain model after every step" (steps: Steps) {
  set_time_limit(120s)
  with_server(() => {
    brokers = [add_broker("ann"), add_broker("bo")]
    _ = inspector().post("/meetings", meeting_body(brokers.map(broker => (broker.id, 10))))
    desks = brokers.map(broker => broker.desk("/meetings/1").used_by(inspector()))

    var books = [ModelBook {}, ModelBook {}]
    for step in opening + steps {
      who = if step.is_ann { 0 } else { 1 }
      books[who].act(desks[who], step.action)

      (shown, results) = (desks[who].get(), inspector().get("/meetings/1/results"))
      for resolution in 1..=2 {
        path = "resolutions.{resolution - 1}"
        expect figures(shown, path) == describe(books[who..=who], resolution)
        expect figures(results, path) == describe(books, resolution)
      }
    }
  })
}
