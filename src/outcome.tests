import ./attendance { Presence }

fn broker(
  in_favor: Shares,
  against: Shares,
  held: Size = 0,
  unvoted: Shares = 0,
  overstruck: Shares = 0,
  abstain: Shares = 0,
) -> Position {
  Position { counted: Votes { in_favor, against, abstain }, held, unvoted, overstruck }
}

fn verdict(
  positions: [Position],
  threshold: Threshold = :majority,
  is_open: Bool = true,
  basis: Basis = :cast,
) -> Text {
  register = positions.sum(each => Int(each.counted.total()) + each.unvoted)
  brokers = positions.map(each => Presence {}.including(each, is_open))
  outcome = count_vote(Rule { threshold, basis }, register, positions, is_open)
    .decide(attendance.call_roll(:no_quorum, register, brokers))
  side = if outcome.is_passing { "passing" } else { "failing" }
  if outcome.is_settled { "{side}, settled" } else { side }
}

// A tie fails, and so does a resolution that nobody votes on.
expect verdict([broker(50, 50)]) == "failing, settled"
expect verdict([broker(0, 0)], each(Threshold.all)) == "failing, settled"

// A special resolution passes with exactly its share.
expect verdict([broker(200, 100)], :two_thirds) == "passing, settled"
expect verdict([broker(199, 100)], :two_thirds) == "failing, settled"
expect verdict([broker(300, 100)], :three_quarters) == "passing, settled"
expect verdict([broker(299, 100)], :three_quarters) == "failing, settled"

// Reaching a tie reverses a pass, but not a failure.
expect verdict([broker(60, 40, unvoted: 19)]) == "passing, settled"
expect verdict([broker(60, 40, unvoted: 20)]) == "passing"
expect verdict([broker(40, 60, unvoted: 20)]) == "failing, settled"
expect verdict([broker(40, 60, unvoted: 21)]) == "failing"

// A held share can swing the margin by two, but only against its own broker's votes.
expect verdict([broker(60, 40, held: 9)]) == "passing, settled"
expect verdict([broker(60, 40, held: 10)]) == "passing"
expect verdict([broker(60, 0), broker(0, 40, held: 19)]) == "passing, settled"

// Once the polls have closed, only held and overstruck shares are outstanding.
expect verdict([broker(60, 40, unvoted: 500)], is_open: false) == "passing, settled"
expect verdict([broker(60, 40, held: 10)], is_open: false) == "passing"

// An overstruck share takes no vote's place, and while the polls are open it's outstanding once.
expect verdict([broker(60, 40, unvoted: 500, overstruck: 19)], is_open: false) == "passing, settled"
expect verdict([broker(60, 40, unvoted: 500, overstruck: 20)], is_open: false) == "passing"
expect verdict([broker(40, 60, unvoted: 500, overstruck: 20)], is_open: false) == "failing, settled"
expect verdict([broker(40, 60, unvoted: 500, overstruck: 21)], is_open: false) == "failing"
expect verdict([broker(60, 40, unvoted: 19, overstruck: 19)]) == "passing, settled"

// The answer is cautious. Held shares may go on top of a full entitlement, which no ruling can do.
expect verdict([broker(900, 0), broker(0, 100, held: 900)], is_open: false) == "passing"

fn at_closing(basis: Basis, positions: [Position], threshold: Threshold = :majority) -> Text {
  verdict(positions, threshold, is_open: false, basis: basis)
}

// Nothing passes without a vote for, even if the register is empty.
expect at_closing(each(Basis.all), [broker(0, 0)], each(Threshold.all)) == "failing, settled"
expect at_closing(each(Basis.all), [broker(0, 0, held: 1)], each(Threshold.all)) == "failing"

// On `counted`, a held share can take an abstention's place, as it can't on `cast`.
expect at_closing(:counted, [broker(40, 0, held: 10, abstain: 60)]) == "failing, settled"
expect at_closing(:counted, [broker(40, 0, held: 11, abstain: 60)]) == "failing"

expect at_closing(:cast, [broker(40, 0, held: 20, abstain: 60), broker(0, 60)])
  == "failing, settled"

// On `register`, only the votes for matter, and exactly the fraction is enough.
expect at_closing(:register, [broker(60, 0), broker(0, 40, held: 900)]) == "passing, settled"
expect at_closing(:register, [broker(60, 0, held: 9, unvoted: 40)]) == "passing, settled"
expect at_closing(:register, [broker(60, 0, held: 10, unvoted: 40)]) == "passing"
expect at_closing(:register, [broker(40, 60, held: 10)]) == "failing, settled"
expect at_closing(:register, [broker(40, 60, held: 11)]) == "failing"
expect at_closing(:register, [broker(75, 0, unvoted: 25)], :three_quarters) == "passing, settled"
expect at_closing(:register, [broker(74, 0, unvoted: 25)], :three_quarters) == "failing, settled"

test "the most that a meeting can hold doesn't overflow" {
  most = votes.max_shares
  (basis, threshold) = (each(Basis.all), each(Threshold.all))
  expect at_closing(basis, List.filled(5000, broker(most, 0, held: 999 * most)), threshold)
    == "passing"
  expect at_closing(basis, List.filled(5000, broker(0, most, held: 999 * most)), threshold)
    == "failing"
}
