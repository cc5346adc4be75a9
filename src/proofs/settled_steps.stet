// Why uses stay within `could_end`. A count is never more than the book's votes in full, and is
// short of them by no more than is held. A use only takes from the votes in full if it takes as
// much from what's held. After the closing, it only adds to them what a withdrawn ruling gives
// back.
part of settled

// A book's votes in full on one resolution, and its held shares.
spec data Totals { in_favor: Int, against: Int, abstain: Int, held: Int }

spec fn totals_of(book: Ledger, resolution: Int) -> Totals {
  standing = standing_in(book.proxies, resolution)
  Totals {
    in_favor: standing.sum(entry => entry.in_full().in_favor),
    against: standing.sum(entry => entry.in_full().against),
    abstain: standing.sum(entry => entry.in_full().abstain),
    held: max(claimed(standing) - book.entitlement, 0),
  }
}

spec fn narrows(before: Totals, after: Totals, is_open: Bool, given_back: Int) -> Bool {
  gained = max(after.in_favor - before.in_favor, 0)
    + max(after.against - before.against, 0)
    + max(after.abstain - before.abstain, 0)
  lost = max(before.in_favor - after.in_favor, 0)
    + max(before.against - after.against, 0)
    + max(before.abstain - after.abstain, 0)
  lost + after.held <= before.held and (is_open or gained <= given_back)
}

spec fn step_narrows(before: Ledger, after: Ledger, resolution: Int, is_open: Bool) -> Bool {
  narrows(
    totals_of(before, resolution),
    totals_of(after, resolution),
    is_open,
    rise(before, after, resolution),
  )
}

proof fn full_total(standing: [Entry]) {
  claim standing.sum(entry => min(entry.marked().total(), entry.shares()))
    == standing.sum(entry => entry.in_full().in_favor)
      + standing.sum(entry => entry.in_full().against)
      + standing.sum(entry => entry.in_full().abstain)
}

proof fn series_narrows(books: [Ledger], resolution: Int, is_open: Bool) {
  require is_chain(books, resolution, is_open)

  spec last = books[books.size - 1]

  claim last.entitlement == books[0].entitlement
  claim narrows(
    totals_of(books[0], resolution),
    totals_of(last, resolution),
    is_open,
    newly_claimed(books, resolution),
  )

  if books.size > 1 {
    previous = books[books.size - 2]
    series_narrows(books[..books.size - 1], resolution, is_open)
    prove every use: Use {
      if is_use(use, previous, last, resolution, is_open) {
        step_narrows(previous, last, resolution, is_open)
      }
    } by {
      use_narrows(use, previous, last, resolution, is_open)
    }
  }
}

proof fn use_narrows(use: Use, before: Ledger, after: Ledger, resolution: Int, is_open: Bool) {
  require proxy.is_numbered_in_order(before.proxies)
    and is_use(use, before, after, resolution, is_open)

  claim step_narrows(before, after, resolution, is_open)

  match use {
    :ruling(at, strike) => {
      ruled_line_stands(before, at, strike, resolution)
      one_line_changes(before.proxies, after.proxies, at, resolution)
      if before.proxies[at].entry_on(resolution) is some(was)
          and after.proxies[at].entry_on(resolution) is some(now) {
        struck_in_full(strike, was, now)
      }
    }
    :withdrawn_ruling(at, strike) => {
      one_line_changes(before.proxies, after.proxies, at, resolution)
      if before.proxies[at].entry_on(resolution) is some(was)
          and after.proxies[at].entry_on(resolution) is some(now) {
        struck_in_full(strike, now, was)
      }
    }
    :ballot(at, _) | :recall(at) => one_line_changes(before.proxies, after.proxies, at, resolution)
    :further_proxy => {}
  }
}

proof fn ruled_line_stands(book: Ledger, at: Int, strike: Strike, resolution: Int) {
  require 0 <= at < book.proxies.size and proxy.is_numbered_in_order(book.proxies)
  require strike.is_allowed(
    book.proxies[at].number,
    book.entitlement,
    standing_in(book.proxies, resolution),
  )

  claim proxy.stands(book.proxies, at, resolution)

  proxy.passed_stand(book.proxies, resolution)
  proxy.voted_stand(book.proxies, resolution)
}

proof fn struck_in_full(strike: Strike, was: Entry, now: Entry) {
  require strike.applied_to(was.instruction) == some(now.instruction)

  claim now.shares() == was.shares() - strike.size()
  claim now.in_full().is_within(was.in_full())
  claim was.in_full().total() - now.in_full().total() <= strike.size()

  votes.less_room_gains_nothing(was.marked(), now.shares(), was.shares())
}

// A line that stands is changed for one of the same kind, or a legal proxy's is taken away.
spec fn keeps_kind(before: [Proxy], after: [Proxy], at: Int, resolution: Int) -> Bool {
  differs_only_at(before, after, at, resolution)
    and proxy.stands(before, at, resolution)
    and before[at].entry_on(resolution) is some(was)
    and match was.instruction {
      :add(_) => after[at].entry_on(resolution) is some(now) and now.instruction is :add(_)
      :replace(_) => after[at].entry_on(resolution) is some(now) and now.instruction is :replace(_)
      :correct(form, _) => after[at].entry_on(resolution) is some(now)
        and now.instruction is :correct(same, _)
        and same == form
      :pass(_) => after[at].entry_on(resolution) is none | some(Entry { instruction: :pass(_), .. })
    }
}

proof fn one_line_changes(before: [Proxy], after: [Proxy], at: Int, resolution: Int) {
  require keeps_kind(before, after, at, resolution)

  claim moves_by_line(before, after, at, resolution, entry => entry.shares())
  claim moves_by_line(before, after, at, resolution, entry => entry.in_full().in_favor)
  claim moves_by_line(before, after, at, resolution, entry => entry.in_full().against)
  claim moves_by_line(before, after, at, resolution, entry => entry.in_full().abstain)

  sum_moves(before, after, at, resolution, entry => entry.shares())
  sum_moves(before, after, at, resolution, entry => entry.in_full().in_favor)
  sum_moves(before, after, at, resolution, entry => entry.in_full().against)
  sum_moves(before, after, at, resolution, entry => entry.in_full().abstain)
}

spec fn moves_by_line(
  before: [Proxy],
  after: [Proxy],
  at: Int,
  resolution: Int,
  f: fn(Entry) -> Int,
) -> Bool {
  standing_in(after, resolution).sum(f) - standing_in(before, resolution).sum(f)
    == amount_at(after, at, resolution, f) - amount_at(before, at, resolution, f)
}

spec fn amount_at(proxies: [Proxy], at: Int, resolution: Int, f: fn(Entry) -> Int) -> Int {
  filed = proxies.get(at) else return 0
  if filed.entry_on(resolution) is some(entry) { f(entry) } else { 0 }
}

proof fn sum_moves(before: [Proxy], after: [Proxy], at: Int, resolution: Int, f: fn(Entry) -> Int) {
  require keeps_kind(before, after, at, resolution)

  spec is_legal = before[at].lines.get(resolution) is some(:pass(_))
  spec change = amount_at(after, at, resolution, f) - amount_at(before, at, resolution, f)

  claim proxy.passed_on(after, resolution).sum(f) - proxy.passed_on(before, resolution).sum(f)
    == if is_legal { change } else { 0 }
  claim proxy.voted_on(after, resolution).sum(f) - proxy.voted_on(before, resolution).sum(f)
    == if is_legal { 0 } else { change }

  own_sum_moves(before, after, at, resolution, [], f)
  sum_with_all(proxy.voted_on(before, resolution), f)
  sum_with_all(proxy.voted_on(after, resolution), f)

  last = before.size - 1
  if at < last {
    sum_moves(before[..last], after[..last], at, resolution, f)
  } else {
    same_lines(before[..last], after[..last], resolution)
  }
}

spec fn sum_without(own: [Entry], forms: [Int], f: fn(Entry) -> Int) -> Int {
  own.sum(each => if forms.has(each.original()) { 0 } else { f(each) })
}

proof fn sum_with_all(own: [Entry], f: fn(Entry) -> Int) {
  claim sum_without(own, [], f) == own.sum(f)
}

proof fn sum_without_one_more(own: [Entry], forms: [Int], form: Int, f: fn(Entry) -> Int) {
  claim sum_without(own.filter(each => each.original() != form), forms, f)
    == sum_without(own, forms + [form], f)
}

// `corrected` has the forms that later proxies correct. The line that changes isn't one of theirs,
// since it stands.
proof fn own_sum_moves(
  before: [Proxy],
  after: [Proxy],
  at: Int,
  resolution: Int,
  corrected: [Int],
  f: fn(Entry) -> Int,
) {
  require keeps_kind(before, after, at, resolution)

  spec is_legal = before[at].lines.get(resolution) is some(:pass(_))
  spec change = amount_at(after, at, resolution, f) - amount_at(before, at, resolution, f)

  require is_legal
    or (before[at].entry_on(resolution) is some(was) and not corrected.has(was.original()))

  claim sum_without(proxy.voted_on(after, resolution), corrected, f)
      - sum_without(proxy.voted_on(before, resolution), corrected, f)
    == if is_legal { 0 } else { change }

  last = before.size - 1
  if at == last {
    same_lines(before[..last], after[..last], resolution)
  } else if before[last].entry_on(resolution) is some(entry)
      and entry.instruction is :correct(form, _) {
    own_sum_moves(before[..last], after[..last], at, resolution, corrected + [form], f)
    sum_without_one_more(proxy.voted_on(before[..last], resolution), corrected, form, f)
    sum_without_one_more(proxy.voted_on(after[..last], resolution), corrected, form, f)
  } else {
    own_sum_moves(before[..last], after[..last], at, resolution, corrected, f)
  }
}

proof fn same_lines(before: [Proxy], after: [Proxy], resolution: Int) {
  require after.size == before.size
  require every at in 0..before.size {
    after[at].entry_on(resolution) == before[at].entry_on(resolution)
  }

  claim proxy.passed_on(after, resolution) == proxy.passed_on(before, resolution)
  claim proxy.voted_on(after, resolution) == proxy.voted_on(before, resolution)

  if before.size > 0 {
    same_lines(before[..before.size - 1], after[..before.size - 1], resolution)
  }
}

proof fn earlier_lines_are_kept(
  entitlement: Int,
  standing: [Entry],
  added: Entry,
  before: [count.Allotment],
  after: [count.Allotment],
) {
  require before.size == standing.size and after.size == standing.size + 1
  require every at in 0..before.size { count.is_allotted(before[at], entitlement, standing, at) }
  require every at in 0..after.size {
    count.is_allotted(after[at], entitlement, standing + [added], at)
  }

  claim before.sum(line => line.counted.in_favor) <= after.sum(line => line.counted.in_favor)
  claim before.sum(line => line.counted.against) <= after.sum(line => line.counted.against)
  claim before.sum(line => line.counted.abstain) <= after.sum(line => line.counted.abstain)

  prove after[..before.size] == before
}

proof fn endings_add_up(positions: [Position]) {
  spec endings = positions.map(position => ending_of(position))

  claim endings.sum(each => each.in_favor) == positions.sum(each => each.counted.in_favor)
  claim endings.sum(each => each.against) == positions.sum(each => each.counted.against)
  claim endings.sum(each => each.abstain) == positions.sum(each => each.counted.abstain)
}

spec fn endings_of(book: [Position]) -> List<Ending> { book.map(position => ending_of(position)) }

proof fn book_stays_within(
  series: [List<Ledger>],
  is_open: Bool,
  first: [Position],
  last: [Position],
) {
  require leads_on_all(series, is_open, first, last)

  claim outcome.could_all_end(first, is_open, endings_of(last))

  prove every at in 0..series.size {
    outcome.could_end(first[at], is_open, ending_of(last[at]))
  } by {
    uses_stay_within(series[at], at + 1, is_open, first[at], last[at])
  }
}

proof fn ends_are_present(books: [List<Position>], is_open: Bool) {
  claim books.map(book => endings_of(book)).sum(each => attendance.present_in(each))
    == attendance.presences_in(books, is_open).sum(each => each.now)

  if books.size > 0 {
    ends_are_present(books[..books.size - 1], is_open)
    endings_are_present(books[books.size - 1], is_open)
  }
}

proof fn endings_are_present(book: [Position], is_open: Bool) {
  claim attendance.present_in(endings_of(book)) == attendance.presence_in(book, is_open).now

  if book.size > 0 { endings_are_present(book[..book.size - 1], is_open) }
}
