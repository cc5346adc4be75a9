import ./attendance { Holder }
import ./votes { Shares, Votes }

fn broker(
  in_favor: Shares,
  against: Shares,
  held: Size = 0,
  unvoted: Shares = 0,
  overstruck: Shares = 0,
) -> Position {
  Position { counted: Votes { in_favor, against }, held, unvoted, overstruck }
}

fn verdict(positions: [Position], threshold: Threshold = :majority, is_open: Bool = true) -> Text {
  holders = positions.map(position => {
    Holder { entitlement: position.counted.total() + position.unvoted, positions: [position] }
  })

  outcome =
    decide(threshold, positions, is_open, attendance.call_roll(:no_quorum, holders, is_open))
  side = if outcome.is_passing { "passing" } else { "failing" }
  if outcome.is_settled { "{side}, settled" } else { side }
}

// A tie fails, and so does a resolution that nobody votes on.
expect verdict([broker(50, 50)]) == "failing, settled"
expect verdict([broker(0, 0)], each(Threshold.all)) == "failing, settled"

// A special resolution passes with exactly its share.
expect verdict([broker(200, 100)], :two_thirds) == "passing, settled"
expect verdict([broker(199, 100)], :two_thirds) == "failing, settled"
expect verdict([broker(300, 100)], :three_quarters) == "passing, settled"
expect verdict([broker(299, 100)], :three_quarters) == "failing, settled"

// Reaching a tie reverses a pass, but not a failure.
expect verdict([broker(60, 40, unvoted: 19)]) == "passing, settled"
expect verdict([broker(60, 40, unvoted: 20)]) == "passing"
expect verdict([broker(40, 60, unvoted: 20)]) == "failing, settled"
expect verdict([broker(40, 60, unvoted: 21)]) == "failing"

// A held share can swing the margin by two, but only against its own broker's votes.
expect verdict([broker(60, 40, held: 9)]) == "passing, settled"
expect verdict([broker(60, 40, held: 10)]) == "passing"
expect verdict([broker(60, 0), broker(0, 40, held: 19)]) == "passing, settled"

// Once the polls have closed, only held and overstruck shares are outstanding.
expect verdict([broker(60, 40, unvoted: 500)], is_open: false) == "passing, settled"
expect verdict([broker(60, 40, held: 10)], is_open: false) == "passing"

// An overstruck share takes no vote's place, and while the polls are open it's outstanding once.
expect verdict([broker(60, 40, unvoted: 500, overstruck: 19)], is_open: false) == "passing, settled"
expect verdict([broker(60, 40, unvoted: 500, overstruck: 20)], is_open: false) == "passing"
expect verdict([broker(40, 60, unvoted: 500, overstruck: 20)], is_open: false) == "failing, settled"
expect verdict([broker(40, 60, unvoted: 500, overstruck: 21)], is_open: false) == "failing"
expect verdict([broker(60, 40, unvoted: 19, overstruck: 19)]) == "passing, settled"

// The answer is cautious. Held shares may go on top of a full entitlement, which no ruling can do.
expect verdict([broker(900, 0), broker(0, 100, held: 900)], is_open: false) == "passing"
