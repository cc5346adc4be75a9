// Who is present at a meeting, whether they make its quorum, and whether the outstanding shares
// could change that.
part proofs/attendance

import json { Json }
import sql { Row }
import ./count { Position }
import ./outcome { Ending }

// How much of the register has to be present.
pub type Quorum = no_quorum | one_third | majority
pub Quorum is Json { no_quorum as "none" }
pub Quorum is Row { no_quorum as "none" }

fn Quorum.needed(self, register: Size) -> Size {
  match self {
    :no_quorum => 0
    :one_third => max(register.ceil_div(3), 1)
    :majority => register / 2 + 1
  }
}

// How many of one broker's shares are present, and the fewest and most that could be in the end.
pub data Presence { now: Size = 0, fewest: Size = 0, most: Int = 0 }

// Takes in the broker's position on one more resolution. A share that's present for one resolution
// is present for the whole meeting. Each held share could take a counted one away, and every
// outstanding one could be counted, even on top of a full entitlement.
pub fn Presence.including(self, position: Position, is_open: Bool) -> Presence {
  counted = Int(position.counted.total())
  Presence {
    now: max(@now, counted),
    fewest: max(@fewest, counted - position.held),
    most: max(@most, counted + position.outstanding(is_open)),
  }
}

pub data Attendance is Json {
  register: Size,
  needed: Size,
  present: Size,
  is_met: Bool,
  is_settled: Bool,
}

// `brokers` has one for each broker on the register.
pub fn call_roll(quorum: Quorum, register: Size, brokers: [Presence]) -> Attendance {
  claim result.register == register
  claim result.present == brokers.sum(each => each.now)
  claim result.is_met == is_quorate(quorum, register, result.present)
  claim every shares: Size {
    is_quorate(quorum, register, shares) == (shares >= result.needed)
  }

  needed = quorum.needed(register)
  present = brokers.sum(each => Int(each.now))
  is_met = present >= needed
  is_settled = if is_met {
    brokers.sum(each => Int(each.fewest)) >= needed
  } else {
    brokers.sum(each => each.most) < needed
  }

  Attendance { register, needed, present, is_met, is_settled }
}

// ## What "present" promises
// A broker's `book` has its position on each resolution, and `books` has one for each broker.

pub spec fn is_quorate(quorum: Quorum, register: Int, present: Int) -> Bool {
  match quorum {
    :no_quorum => true
    :one_third => present > 0 and 3 * present >= register
    :majority => 2 * present > register
  }
}

// What the results make of a book, as they read it a resolution at a time.
pub spec fn presence_in(book: [Position], is_open: Bool) -> Presence {
  claim every position in book { position.counted.total() <= result.now }
  claim result.now == 0 or any position in book { position.counted.total() == result.now }

  last = book.last() else return Presence {}
  presence_in(book[..book.size - 1], is_open).including(last, is_open)
}

pub spec fn presences_in(books: [List<Position>], is_open: Bool) -> [Presence] {
  books.map(book => presence_in(book, is_open))
}

// No share is present twice.
pub proof fn present_is_within_register(
  books: [List<Position>],
  entitlements: [Size],
  is_open: Bool,
) {
  require entitlements.size == books.size
  require every at in 0..books.size {
    every position in books[at] { position.counted.total() <= entitlements[at] }
  }

  claim presences_in(books, is_open).sum(each => each.now) <= entitlements.sum()

  if books.size > 0 {
    last = books.size - 1
    present_is_within_register(books[..last], entitlements[..last], is_open)
  }
}

// Every share that's counted on a resolution is present, so its non-votes are never negative.
pub proof fn counted_is_present(books: [List<Position>], positions: [Position], is_open: Bool) {
  require positions.size == books.size
  require every at in 0..books.size { books[at].has(positions[at]) }

  claim positions.sum(each => each.counted.in_favor)
      + positions.sum(each => each.counted.against)
      + positions.sum(each => each.counted.abstain)
    <= presences_in(books, is_open).sum(each => each.now)

  if books.size > 0 {
    last = books.size - 1
    counted_is_present(books[..last], positions[..last], is_open)
  }
}

// ## What a settled quorum promises
// `ends` has an ending for each broker on each resolution.

pub spec fn present_in(endings: [Ending]) -> Int {
  last = endings.last() else return 0
  max(present_in(endings[..endings.size - 1]), last.in_favor + last.against + last.abstain)
}

pub spec fn could_books_end(books: [List<Position>], is_open: Bool, ends: [List<Ending>]) -> Bool {
  ends.size == books.size
    and every at in 0..books.size { outcome.could_all_end(books[at], is_open, ends[at]) }
}

// No use of the outstanding shares, on any resolutions, reverses a settled quorum.
pub proof fn settled_quorum_stands(
  quorum: Quorum,
  register: Size,
  books: [List<Position>],
  is_open: Bool,
  brokers: [Presence],
  roll: Attendance,
  ends: [List<Ending>],
) {
  require brokers == presences_in(books, is_open) and could_books_end(books, is_open, ends)
  require roll == call_roll(quorum, register, brokers)

  claim if roll.is_settled {
    is_quorate(quorum, register, ends.sum(each => present_in(each))) == roll.is_met
  }

  meeting_is_bounded(books, is_open, ends)
}

// If a quorum isn't settled, then some use of the outstanding shares does reverse it.
pub proof fn unsettled_quorum_can_be_reversed(
  quorum: Quorum,
  register: Size,
  books: [List<Position>],
  is_open: Bool,
  brokers: [Presence],
  roll: Attendance,
) {
  require brokers == presences_in(books, is_open)
  require roll == call_roll(quorum, register, brokers)

  spec ends = books.map(book => worst_endings(book, is_open, roll.is_met))

  claim could_books_end(books, is_open, ends)
  claim roll.is_settled
    or is_quorate(quorum, register, ends.sum(each => present_in(each))) != roll.is_met

  worst_for_meeting(books, is_open, roll.is_met)
}
