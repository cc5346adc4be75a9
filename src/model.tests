// A plain model of a broker's book and of the results, which uses none of the server's code.
import json
import server/scenarios { kill, start }
import ./scenes { Desk, inspector, refusal }

pub type Few = Int where 0 <= it <= 6
pub type Item = Int where 1 <= it <= 2
pub type Named = first | second | both
pub type FormKind = additional | replacement | legal
pub type Needed = majority | two_thirds | three_quarters
pub type ModelQuorum = nobody | one_third | majority
pub type ModelBasis = cast | counted | register

// The first resolution needs a majority of the basis, and the second needs `special`.
pub data Terms { quorum: ModelQuorum, basis: ModelBasis, special: Needed }

// An action picks a proxy or a ruling by counting back from the latest.
pub type Action =
  | file(kind: FormKind, named: Named, marks: [Few; 3])
  | correct(back: Few, named: Named, marks: [Few; 3])
  | file_again(back: Few)
  | withdraw(back: Few, by_broker: Bool)
  | ballot(back: Few, resolution: Item, marks: [Few; 3])
  | strike(back: Few, resolution: Item, choice: Few, shares: Item)
  | withdraw_ruling(back: Few)
  | set_entitlement(entitlement: Few)
  | crash

// `amounts` has the votes for, against and abstaining, and then the shares that are passed.
pub data ModelLine {
  proxy: Int,
  kind: FormKind,
  replaces: Int?,
  resolution: Int,
  amounts: [Int; 4],
  ballot: [Int; 3],
}

pub data ModelRuling { proxy: Int, resolution: Int, choice: Int, shares: Int, is_withdrawn: Bool }

pub data ModelBook {
  entitlement: Int = 10,
  is_open: Bool = true,
  filed: Int = 0,
  voted: Set<Int> = Set(),      // The legal proxies that have had a ballot.
  lines: List<ModelLine> = [],  // A withdrawn proxy's are deleted.
  rulings: List<ModelRuling> = [],
}

fn ModelBook.after_rulings(self, filed: ModelLine) -> ModelLine {
  var line = copy filed
  for ruling in @rulings {
    if ruling.proxy == line.proxy
        and ruling.resolution == line.resolution
        and not ruling.is_withdrawn {
      line.amounts[ruling.choice] -= ruling.shares
    }
  }

  line
}

fn ModelBook.standing(self, resolution: Int) -> List<ModelLine> {
  var passes = List<ModelLine>(), own = List<ModelLine>()
  for line in @lines.filter(each => each.resolution == resolution) {
    if line.replaces is some(form) {
      own.retain(earlier => earlier.proxy != form and earlier.replaces != some(form))
    } else if line.kind is :replacement {
      own.clear()
    }

    if line.kind is :legal {
      passes.push(@after_rulings(line))
    } else {
      own.push(@after_rulings(line))
    }
  }

  passes + own
}

// `amounts` has the shares counted for, against and abstaining, and then those held.
pub data ModelPart { proxy: Int, amounts: [Int; 4], unvoted: Int }

pub fn ModelBook.parts(self, resolution: Int) -> List<ModelPart> {
  var parts = List<ModelPart>(), room = @entitlement
  for line in @standing(resolution) {
    granted = min(line.amounts.sum(), room)
    room -= granted
    var amounts = [0, 0, 0, line.amounts.sum() - granted]

    marks = if line.kind is :legal { line.ballot[..] } else { line.amounts[..3] }
    var left = min(granted, marks.sum())
    for choice in 0..3 {
      kept = if left == 0 { 0 } else { marks[choice] * left / marks[choice..].sum() }
      amounts[choice] = kept
      left -= kept
    }

    parts.push(ModelPart { proxy: line.proxy, amounts, unvoted: granted - amounts[..3].sum() })
  }

  parts
}

pub fn ModelBook.count(self, resolution: Int) -> List<Int> {
  parts = @parts(resolution)
  List.filled_by(4, at => parts.sum(part => part.amounts[at]))
}

pub fn ModelBook.present(self) -> Int { max(@count(1)[..3].sum(), @count(2)[..3].sum()) }

pub fn totals_of(books: [ModelBook], resolution: Int) -> List<Int> {
  List.filled_by(4, at => books.sum(book => book.count(resolution)[at]))
}

fn unvoted_in(books: [ModelBook], resolution: Int) -> Int {
  books.sum(book => book.entitlement) - totals_of(books, resolution)[..3].sum()
}

fn ModelBook.claimed(self, resolution: Int) -> Int {
  @standing(resolution).sum(line => line.amounts.sum())
}

// What the lines would claim without any rulings, less what they do claim, within the entitlement.
pub fn ModelBook.overstruck(self, resolution: Int) -> Int {
  unruled = ModelBook { ..self, rulings: [] }
  min(unruled.claimed(resolution), @entitlement) - min(@claimed(resolution), @entitlement)
}

pub fn overstruck_in(books: [ModelBook], resolution: Int) -> Int {
  books.sum(book => book.overstruck(resolution))
}

pub fn outstanding_in(books: [ModelBook], resolution: Int) -> Int {
  held = totals_of(books, resolution)[3]
  held
    + if books[0].is_open {
      unvoted_in(books, resolution)
    } else {
      overstruck_in(books, resolution)
    }
}

pub fn as_figures(amounts: [Int], unvoted: Int) -> Text {
  "{amounts[0]}/{amounts[1]}/{amounts[2]}, {amounts[3]} held, {unvoted} unvoted"
}

pub fn describe(books: [ModelBook], resolution: Int) -> Text {
  as_figures(totals_of(books, resolution), unvoted_in(books, resolution))
}

pub fn is_carried(books: [ModelBook], needed: Needed, basis: ModelBasis, totals: [Int]) -> Bool {
  in_favor = totals[0]
  whole = match basis {
    :cast => totals[..2].sum()
    :counted => totals[..3].sum()
    :register => books.sum(book => book.entitlement)
  }

  in_favor > 0 and match needed {
    :majority => in_favor * 2 > whole
    :two_thirds => in_favor * 3 >= whole * 2
    :three_quarters => in_favor * 4 >= whole * 3
  }
}

// Gives the outstanding shares to each side in turn, one at a time. A held share also pushes out
// one of the same broker's votes for the other side, while there are any, and a vote for then
// pushes out its abstentions.
pub fn could_be_reversed(
  books: [ModelBook],
  resolution: Int,
  needed: Needed,
  basis: ModelBasis,
) -> Bool {
  is_carried_now = is_carried(books, needed, basis, totals_of(books, resolution))
  for side in 0..2 {
    var totals = totals_of(books, resolution)
    for at, book in books {
      own = book.count(resolution)
      for share in 0..outstanding_in(books[at..=at], resolution) {
        totals[side] += 1
        if share < own[3] and share < own[1 - side] { totals[1 - side] -= 1 }
        if share < own[3] and side == 0 and own[1] <= share < own[1] + own[2] { totals[2] -= 1 }
        if is_carried(books, needed, basis, totals) != is_carried_now { return true }
      }
    }
  }

  false
}

// Counts up to the first number of shares that's enough.
pub fn needed_for(quorum: ModelQuorum, books: [ModelBook]) -> Int {
  if quorum is :nobody { return 0 }
  register = books.sum(book => book.entitlement)
  var shares = 1
  while if quorum is :one_third { shares * 3 < register } else { shares * 2 <= register } {
    shares += 1
  }

  shares
}

pub fn is_quorate(quorum: ModelQuorum, books: [ModelBook]) -> Bool {
  books.sum(book => book.present()) >= needed_for(quorum, books)
}

// Takes all of the held shares away, or else adds all of the outstanding ones.
pub fn is_quorum_settled(quorum: ModelQuorum, books: [ModelBook]) -> Bool {
  is_met = is_quorate(quorum, books)
  var present = 0
  for at, book in books {
    var most = 0
    for resolution in 1..=2 {
      own = book.count(resolution)
      change = if is_met { -own[3] } else { outstanding_in(books[at..=at], resolution) }
      most = max(most, own[..3].sum() + change)
    }

    present += most
  }

  (present >= needed_for(quorum, books)) == is_met
}

fn vote_line(resolution: Int, marks: [Few; 3]) -> Text {
  json.object()
    .put("resolution", resolution)
    .put("for", marks[0])
    .put("against", marks[1])
    .put("abstain", marks[2])
    .finish()
}

fn ModelBook.is_line_wiped(self, line: ModelLine) -> Bool {
  @lines.any(later => {
    later.proxy > line.proxy
      and later.resolution == line.resolution
      and later.kind is :replacement
      and later.replaces is none
  })
}

fn ModelBook.can_correct(self, form: Int, correction: [ModelLine]) -> Bool {
  if not @lines.any(line => line.proxy == form and line.kind is :additional) { return false }
  lines = @lines.filter(line => line.proxy == form or line.replaces == some(form))
  wiped = lines.filter(line => @is_line_wiped(line)).map(line => line.resolution)
  not lines.all(line => wiped.has(line.resolution))
    and not correction.any(line => wiped.has(line.resolution))
}

fn ModelBook.file(
  edit self,
  desk: Desk,
  kind: FormKind,
  named: Named,
  marks: [Few; 3],
  replaces: Int? = none,
) {
  number = @filed + 1
  is_legal = kind is :legal
  amounts: [Int; 4] = if is_legal {
    [0, 0, 0, marks.sum()]
  } else {
    [marks[0], marks[1], marks[2], 0]
  }

  var sent = List<Text>(), added = List<ModelLine>()
  for resolution in 1..=2 {
    if named == (if resolution == 1 { Named.second } else { Named.first }) { continue }
    added.push(ModelLine { proxy: number, kind, replaces, resolution, amounts, ballot: [0; 3] })
    pass_line = json.object().put("resolution", resolution).put("shares", amounts[3]).finish()
    sent.push(if is_legal { pass_line } else { vote_line(resolution, marks) })
  }

  (reference, lines) = ("form {number}", sent.join(","))
  reply = if is_legal {
    desk.pass(reference, lines)
  } else if replaces is some(form) {
    desk.correct(form, reference, lines)
  } else {
    desk.file(kind.name, reference, lines)
  }

  if not @is_open {
    expect refusal(reply) == "409 closed"
    return
  }

  if replaces is some(form) and not @can_correct(form, added) {
    expect refusal(reply) == "409 not_replaceable"
    return
  }

  expect reply.int_at("number") == number
  @filed = number
  @lines.append(added)
}

fn ModelBook.withdraw(edit self, desk: Desk, number: Int, by_broker: Bool) {
  reply = desk.withdraw(number)
  if by_broker and not @is_open {
    expect refusal(reply) == "409 closed"
  } else if by_broker and @voted.has(number) {
    expect refusal(reply) == "409 voted"
  } else {
    expect reply.status() == if @filed > 0 { 200 } else { 404 }
    @lines.retain(line => line.proxy != number)
  }
}

// Counts back from the last of `size` things. If there are none, it's a number that isn't found.
fn pick(size: Int, back: Int) -> Int {
  if size == 0 { 1 } else { size - back % size }
}

// Takes an action on both the model and the server.
pub fn ModelBook.act(edit self, own_desk: Desk, action: Action) {
  desk = own_desk.used_by(inspector())
  match action {
    :file(kind, named, marks) =>
      @file(if marks[0] % 2 == 0 { own_desk } else { desk }, kind, named, marks)
    :correct(back, named, marks) => @file(
      if marks[0] % 2 == 0 { own_desk } else { desk },
      :replacement,
      named,
      marks,
      pick(@filed, back),
    )
    :file_again(back) => if @filed > 0 {
      reply = own_desk.add("form {pick(@filed, back)}", vote_line(1, [1, 2, 3]))
      expect refusal(reply) == if @is_open { "409 duplicate" } else { "409 closed" }
    }
    :withdraw(back, by_broker) =>
      @withdraw(if by_broker { own_desk } else { desk }, pick(@filed, back), by_broker)
    :ballot(back, resolution, marks) => {
      number = pick(@filed, back)
      fits = @is_open and @standing(resolution).any(line => {
        line.proxy == number and line.kind is :legal and marks.sum() <= line.amounts[3]
      })

      status = desk.ballot(number, vote_line(resolution, marks)).status()
      expect status == if fits { 200 } else if @filed > 0 or not @is_open { 409 } else { 404 }
      if fits { @voted.add(number) }
      for edit line in @lines {
        if fits and line.proxy == number and line.resolution == resolution {
          line.ballot = [marks[0], marks[1], marks[2]]
        }
      }
    }
    :strike(back, resolution, any_choice, shares) => {
      (number, choice) = (pick(@filed, back), any_choice % 4)
      fits = shares <= @count(resolution)[3]
        and @standing(resolution)
          .any(line => line.proxy == number and line.amounts[choice] >= shares)

      struck = json.object().put(["for", "against", "abstain", "shares"][choice], shares).finish()
      expect desk.strike(number, resolution, struck).status() == if fits { 201 } else { 409 }
      if fits {
        @rulings.push(ModelRuling {
          proxy: number,
          resolution,
          choice,
          shares,
          is_withdrawn: false,
        })
      }
    }
    :withdraw_ruling(back) => {
      number = pick(@rulings.size, back)
      expect desk.withdraw_ruling(number).status() == if @rulings.is_empty() { 404 } else { 200 }
      if not @rulings.is_empty() { @rulings[number - 1].is_withdrawn = true }
    }
    :set_entitlement(entitlement) => {
      expect desk.set_entitlement(entitlement).status() == 200
      @entitlement = entitlement
    }
    :crash => {
      kill()
      start([])
    }
  }
}
