import json

const split = Votes { in_favor: 600, against: 300, abstain: 100 }

expect split.cut_to(1000) == split
expect split.cut_to(500) == Votes { in_favor: 300, against: 150, abstain: 50 }
expect split.cut_to(0) == Votes {}
expect Votes { in_favor: 1, against: 1 }.cut_to(1) == Votes { against: 1 }
expect Votes { in_favor: max_shares }.cut_to(max_shares - 1).in_favor == max_shares - 1

expect json.try_decode<Votes>(`{"for":5}`) == Votes { in_favor: 5 }
expect json.try_decode<Votes>(`{"for":-1}`) is none
expect json.try_decode<Votes>(`{"for":1000000000000,"against":1}`) is none

test "no choice gains a vote when the room shrinks" {
  votes = Votes { in_favor: each(0..8), against: each(0..8), abstain: each(0..8) }
  for room in 0..votes.total() { expect votes.cut_to(room).is_within(votes.cut_to(room + 1)) }
}

test "each choice is cut to within two votes of its exact proportion" (votes: Votes, room: Shares) {
  (cut, whole) = (votes.cut_to(room), votes.total())
  pairs = [
    (cut.in_favor, votes.in_favor),
    (cut.against, votes.against),
    (cut.abstain, votes.abstain),
  ]

  for (kept, marked) in pairs {
    expect -2 * whole <= i128(kept) * whole - i128(marked) * cut.total() <= 2 * whole
  }
}
