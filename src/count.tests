import ./proxy { Transfer }

fn voting(number: Int, in_favor: Shares, against: Shares) -> Entry {
  Entry { proxy: number, instruction: :add(Votes { in_favor, against }) }
}

fn passing(number: Int, shares: Shares, ballot: Votes = Votes {}) -> Entry {
  Entry { proxy: number, instruction: :pass(Transfer { shares, ballot }) }
}

fn position_of(entitlement: Shares, entries: [Entry]) -> Position {
  match_entitlement(entitlement, entries).position
}

expect position_of(1000, []) == Position { counted: Votes {}, held: 0, unvoted: 1000 }
expect position_of(0, [voting(1, 5, 5)]) == Position { counted: Votes {}, held: 10, unvoted: 0 }

expect position_of(1000, [voting(1, 700, 0), voting(2, 0, 300)])
  == Position { counted: Votes { in_favor: 700, against: 300 }, held: 0, unvoted: 0 }

test "the excess is held from the lines that came last" {
  count = match_entitlement(1000, [voting(1, 700, 0), voting(2, 200, 400), voting(3, 50, 0)])
  expect count.position
    == Position { counted: Votes { in_favor: 800, against: 200 }, held: 350, unvoted: 0 }
  expect count.allotments.map(each => (each.proxy, each.held)) == [(1, 0), (2, 300), (3, 50)]
}

test "shares that an attendee hasn't voted aren't the broker's to vote" {
  count = match_entitlement(1000, [passing(2, 200, Votes { against: 50 }), voting(1, 1000, 0)])
  expect count.position
    == Position { counted: Votes { in_favor: 800, against: 50 }, held: 200, unvoted: 150 }
  expect count.allotments.map(each => each.unvoted) == [150, 0]
}

test "an attendee's ballot counts only for the shares that the broker had to pass" {
  expect position_of(1000, [passing(1, 700), passing(2, 500, Votes { against: 500 })])
    == Position { counted: Votes { against: 300 }, held: 200, unvoted: 700 }
}

test "the lines add up to the position" (entitlement: Shares, entries: List<Entry>) {
  Count { position, allotments } = match_entitlement(entitlement, entries)
  expect allotments.map(each => each.proxy) == entries.map(each => each.proxy)
  expect allotments.sum(each => each.held) == position.held
  expect allotments.sum(each => each.counted.in_favor) == position.counted.in_favor
  expect allotments.sum(each => each.counted.against) == position.counted.against
  expect allotments.sum(each => each.counted.abstain) == position.counted.abstain
}
