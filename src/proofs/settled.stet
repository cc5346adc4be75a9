// Proves that the service's own ways of using the outstanding shares stay within what "settled"
// allows for, in src/attendance.stet and src/outcome.stet. Nothing here runs.
part settled_steps

import ../attendance { Attendance, Presence, Quorum }
import ../count { Count, Position }
import ../ledger { Ledger }
import ../outcome { Ending, Rule, Vote }
import ../proxy { Entry, Instruction, Proxy, Transfer, standing_in }
import ../strike { Strike }
import ../votes { Votes }

// What can be done with a broker's outstanding shares. `at` is a proxy's place in its book.
type Use =
  | ruling(at: Int, strike: Strike)
  | withdrawn_ruling(at: Int, strike: Strike)
  | ballot(at: Int, votes: Votes)
  | recall(at: Int)
  | further_proxy

// Returns true if `use` takes a book from `before` to `after`, as far as one resolution goes.
spec fn is_use(use: Use, before: Ledger, after: Ledger, resolution: Int, is_open: Bool) -> Bool {
  standing = standing_in(before.proxies, resolution)
  after.entitlement == before.entitlement and match use {
    // Any ruling that the service would take.
    :ruling(at, strike) => differs_only_at(before.proxies, after.proxies, at, resolution)
      and strike.is_allowed(before.proxies[at].number, before.entitlement, standing)
      and before.proxies[at].entry_on(resolution) is some(was)
      and after.proxies[at].entry_on(resolution) is some(now)
      and strike.applied_to(was.instruction) == some(now.instruction)

    // A ruling is withdrawn, and the entitlement has room for all that it gives back.
    :withdrawn_ruling(at, strike) => differs_only_at(before.proxies, after.proxies, at, resolution)
      and proxy.stands(before.proxies, at, resolution)
      and before.proxies[at].entry_on(resolution) is some(was)
      and after.proxies[at].entry_on(resolution) is some(now)
      and strike.applied_to(now.instruction) == some(was.instruction)
      and claimed(standing) + strike.size() <= before.entitlement

    // An attendee votes for the first time, or adds to its ballot.
    :ballot(at, votes) => is_open
      and differs_only_at(before.proxies, after.proxies, at, resolution)
      and before.proxies[at].entry_on(resolution) is some(was)
      and after.proxies[at].entry_on(resolution) is some(now)
      and was.instruction is :pass(transfer)
      and transfer.ballot.is_within(votes)
      and votes.total() <= transfer.shares
      and now.instruction == :pass(Transfer { ..transfer, ballot: votes })

    // A legal proxy that hasn't been voted is withdrawn, which frees its shares.
    :recall(at) => differs_only_at(before.proxies, after.proxies, at, resolution)
      and before.proxies[at].entry_on(resolution) is some(was)
      and after.proxies[at].is_withdrawn
      and was.instruction is :pass(transfer)
      and transfer.ballot.total() == 0

    // An additional or a legal proxy takes shares that no other has claimed.
    :further_proxy => is_open
      and added_line(before.proxies, after.proxies, resolution) is some(added)
      and added.instruction is :add(_) | :pass(_)
      and claimed(standing) + added.shares() <= before.entitlement
  }
}

spec fn claimed(standing: [Entry]) -> Int { standing.sum(entry => entry.shares()) }

// That proxy keeps its number, which is what a correction knows it by.
spec fn differs_only_at(before: [Proxy], after: [Proxy], at: Int, resolution: Int) -> Bool {
  0 <= at < before.size
    and after.size == before.size
    and after[at].number == before[at].number
    and every other in 0..before.size {
      other == at or after[other].entry_on(resolution) == before[other].entry_on(resolution)
    }
}

spec fn added_line(before: [Proxy], after: [Proxy], resolution: Int) -> Entry? {
  if after.size != before.size + 1 or not identical(after[..before.size], before) { return none }
  after[before.size].entry_on(resolution)
}

// Returns true if each of one broker's books follows from the one before by some use. Once the
// polls have closed, withdrawn rulings may only give back as many shares as were overstruck in the
// first.
spec fn is_series(books: [Ledger], resolution: Int, is_open: Bool) -> Bool {
  is_chain(books, resolution, is_open)
    and (is_open or newly_claimed(books, resolution) <= overstruck_in(books[0], resolution))
}

spec fn is_chain(books: [Ledger], resolution: Int, is_open: Bool) -> Bool {
  books.size > 0
    and (every book in books { proxy.is_numbered_in_order(book.proxies) })
    and every at in 1..books.size {
      any use: Use { is_use(use, books[at - 1], books[at], resolution, is_open) }
    }
}

// Adds up each rise in what the lines claim. After the closing, only a withdrawn ruling makes one.
spec fn newly_claimed(books: [Ledger], resolution: Int) -> Int {
  if books.size < 2 { return 0 }
  last = books.size - 1
  newly_claimed(books[..last], resolution) + rise(books[last - 1], books[last], resolution)
}

spec fn rise(before: Ledger, after: Ledger, resolution: Int) -> Int {
  max(
    claimed(standing_in(after.proxies, resolution))
      - claimed(standing_in(before.proxies, resolution)),
    0,
  )
}

spec fn overstruck_in(book: Ledger, resolution: Int) -> Int {
  standing = standing_in(book.proxies, resolution)
  min(standing.sum(entry => entry.struck), max(book.entitlement - claimed(standing), 0))
}

spec fn ending_of(position: Position) -> Ending {
  Ending {
    in_favor: position.counted.in_favor,
    against: position.counted.against,
    abstain: position.counted.abstain,
  }
}

// However many uses there are, and in whatever order, a broker's count ends where it could.
pub proof fn uses_stay_within(
  books: [Ledger],
  resolution: Int,
  is_open: Bool,
  first: Position,
  last: Position,
) {
  require is_series(books, resolution, is_open)
  require first == books[0].count_on(resolution).position
  require last == books[books.size - 1].count_on(resolution).position

  claim outcome.could_end(first, is_open, ending_of(last))

  series_narrows(books, resolution, is_open)
  full_total(standing_in(books[0].proxies, resolution))
  full_total(standing_in(books[books.size - 1].proxies, resolution))
}

// Returns true if a series of uses takes one broker's count from `first` to `last`.
spec fn leads(
  books: [Ledger],
  resolution: Int,
  is_open: Bool,
  first: Position,
  last: Position,
) -> Bool {
  is_series(books, resolution, is_open)
    and books[0].count_on(resolution) returns _
    and books[0].count_on(resolution).position == first
    and books[books.size - 1].count_on(resolution) returns _
    and books[books.size - 1].count_on(resolution).position == last
}

// So no such uses, by any number of brokers, reverse a safe vote. `series` has one for each
// broker, and `first` and `last` have its counts at the two ends.
pub proof fn no_uses_reverse_a_safe_vote(
  rule: Rule,
  register: Size,
  resolution: Int,
  is_open: Bool,
  series: [List<Ledger>],
  first: [Position],
  last: [Position],
) {
  require first.size == series.size and last.size == series.size
  require every at in 0..series.size { leads(series[at], resolution, is_open, first[at], last[at]) }

  claim if outcome.count_vote(rule, register, first, is_open).is_safe {
    outcome.count_vote(rule, register, last, is_open).is_reached
      == outcome.count_vote(rule, register, first, is_open).is_reached
  }

  prove every at in 0..series.size {
    outcome.could_end(first[at], is_open, ending_of(last[at]))
  } by {
    uses_stay_within(series[at], resolution, is_open, first[at], last[at])
  }

  endings_add_up(last)
  outcome.safe_vote_stands(
    rule,
    register,
    first,
    is_open,
    last.map(position => ending_of(position)),
  )
}

// What the results say at one time about the quorum and one resolution. `books` has each broker's
// position on every resolution, and `positions` has those on this one.
data Report {
  books: List<List<Position>>,
  brokers: List<Presence>,
  positions: List<Position>,
  roll: Attendance,
  vote: Vote,
}

data Terms { quorum: Quorum, register: Size, resolution: Int, rule: Rule, is_open: Bool }

spec fn Report.is_under(self, terms: Terms) -> Bool {
  @brokers == attendance.presences_in(@books, terms.is_open)
    and @positions.size == @books.size
    and (every at in 0..@books.size {
      @books[at].get(terms.resolution - 1) == some(@positions[at])
    })
    and attendance.call_roll(terms.quorum, terms.register, @brokers) returns _
    and attendance.call_roll(terms.quorum, terms.register, @brokers) == @roll
    and outcome.count_vote(terms.rule, terms.register, @positions, terms.is_open) returns _
    and outcome.count_vote(terms.rule, terms.register, @positions, terms.is_open) == @vote
}

// `series` has one for each resolution in a broker's book.
spec fn leads_on_all(
  series: [List<Ledger>],
  is_open: Bool,
  first: [Position],
  last: [Position],
) -> Bool {
  first.size == series.size
    and last.size == series.size
    and every at in 0..series.size { leads(series[at], at + 1, is_open, first[at], last[at]) }
}

// Nor do uses on any number of resolutions at once reverse a settled quorum, or a settled result.
pub proof fn no_uses_reverse_what_is_settled(
  terms: Terms,
  series: [List<List<Ledger>>],
  first: Report,
  last: Report,
) {
  require first.is_under(terms) and last.is_under(terms)
  require first.books.size == series.size and last.books.size == series.size
  require every at in 0..series.size {
    leads_on_all(series[at], terms.is_open, first.books[at], last.books[at])
  }

  claim if first.roll.is_settled { last.roll.is_met == first.roll.is_met }
  claim if first.vote.decide(first.roll).is_settled {
    last.vote.decide(last.roll).is_passing == first.vote.decide(first.roll).is_passing
  }

  spec ends = last.books.map(book => endings_of(book))
  prove every at in 0..series.size {
    outcome.could_all_end(first.books[at], terms.is_open, ends[at])
  } by {
    book_stays_within(series[at], terms.is_open, first.books[at], last.books[at])
  }

  ends_are_present(last.books, terms.is_open)
  attendance.settled_quorum_stands(
    terms.quorum, terms.register, first.books, terms.is_open, first.brokers, first.roll, ends,
  )

  spec on_one = series.map(each => each.get(terms.resolution - 1) else [])
  no_uses_reverse_a_safe_vote(
    terms.rule, terms.register, terms.resolution, terms.is_open, on_one, first.positions,
    last.positions,
  )
}

// An additional proxy that claims too much isn't such a use, but it takes no vote from the count.
pub proof fn an_overvote_displaces_nothing(
  before: Ledger,
  after: Ledger,
  resolution: Int,
  first: Count,
  last: Count,
) {
  require after.entitlement == before.entitlement
  require added_line(before.proxies, after.proxies, resolution) is some(added)
    and added.instruction is :add(_)
  require first == before.count_on(resolution) and last == after.count_on(resolution)

  claim first.position.counted.is_within(last.position.counted)
  claim outcome.could_end(first.position, true, ending_of(last.position))

  standing = standing_in(before.proxies, resolution)
  if added_line(before.proxies, after.proxies, resolution) is some(added) {
    prove standing_in(after.proxies, resolution) == standing + [added]
    earlier_lines_are_kept(before.entitlement, standing, added, first.allotments, last.allotments)
  }
}
