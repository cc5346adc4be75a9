// The result of a resolution, and whether the outstanding shares could reverse it.
import json { Json }
import sql { Row }
import ./attendance { Attendance }
import ./count { Position }

// How much of the vote a resolution needs. Abstentions are on neither side.
pub type Threshold = majority | two_thirds | three_quarters
pub Threshold is Json
pub Threshold is Row

pub data Tally { in_favor: Int, against: Int, abstain: Int }
pub Tally is Json { in_favor as "for" }

pub data Outcome is Json {
  counted: Tally,
  held: Int,
  unvoted: Int,
  overstruck: Int,
  outstanding: Int,
  non_votes: Int,
  is_passing: Bool,
  is_settled: Bool,
}

// `positions` has one for each broker in the meeting.
pub fn decide(
  threshold: Threshold,
  positions: [Position],
  is_open: Bool,
  roll: Attendance,
) -> Outcome {
  claim result.counted.in_favor == positions.sum(each => each.counted.in_favor)
  claim result.counted.against == positions.sum(each => each.counted.against)
  claim result.counted.abstain == positions.sum(each => each.counted.abstain)
  claim result.held == positions.sum(each => each.held)
  claim result.unvoted == positions.sum(each => each.unvoted)
  claim result.overstruck == positions.sum(each => each.overstruck)
  claim result.outstanding
    == result.held + (if is_open { result.unvoted } else { result.overstruck })
  claim result.counted.in_favor + result.counted.against + result.counted.abstain + result.non_votes
    == roll.present
  claim result.is_passing
    == (roll.is_met and is_carried(threshold, result.counted.in_favor, result.counted.against))

  in_favor = positions.sum(each => Int(each.counted.in_favor))
  against = positions.sum(each => Int(each.counted.against))
  abstain = positions.sum(each => Int(each.counted.abstain))
  held = positions.sum(each => Int(each.held))
  unvoted = positions.sum(each => Int(each.unvoted))
  overstruck = positions.sum(each => Int(each.overstruck))
  outstanding = if is_open { held + unvoted } else { held + overstruck }
  non_votes = roll.present - (in_favor + against + abstain)
  is_reached = passes(threshold, in_favor, against)

  // At worst, every outstanding share goes to the losing side, and each held one also takes the
  // place of a winning vote from the same broker.
  is_safe = if is_reached {
    displaced = positions.sum(each => Int(min(each.held, each.counted.in_favor)))
    passes(threshold, in_favor - displaced, against + outstanding)
  } else {
    displaced = positions.sum(each => Int(min(each.held, each.counted.against)))
    not passes(threshold, in_favor + outstanding, against - displaced)
  }

  // A pass needs both the vote and the quorum to hold, and a failure needs only one to stay short.
  is_passing = is_reached and roll.is_met
  is_settled = if is_passing {
    is_safe and roll.is_settled
  } else {
    (not is_reached and is_safe) or (not roll.is_met and roll.is_settled)
  }

  counted = Tally { in_favor, against, abstain }
  Outcome { counted, held, unvoted, overstruck, outstanding, non_votes, is_passing, is_settled }
}

fn passes(threshold: Threshold, in_favor: Int, against: Int) -> Bool {
  match threshold {
    :majority => in_favor > against
    :two_thirds => in_favor > 0 and in_favor / 2 >= against
    :three_quarters => in_favor > 0 and in_favor / 3 >= against
  }
}

// ## What "settled" promises

spec fn is_carried(threshold: Threshold, in_favor: Int, against: Int) -> Bool {
  cast = in_favor + against
  cast > 0 and match threshold {
    :majority => 2 * in_favor > cast
    :two_thirds => 3 * in_favor >= 2 * cast
    :three_quarters => 4 * in_favor >= 3 * cast
  }
}

// How one broker's shares might be counted in the end.
pub spec data Ending { in_favor: Int, against: Int }

// Held shares can be cast any way. So can unvoted ones while the polls are open, and after that
// just those that are overstruck. A counted vote is only lost by giving its place to a held share.
pub spec fn could_end(position: Position, is_open: Bool, ending: Ending) -> Bool {
  more_for = ending.in_favor - position.counted.in_favor
  more_against = ending.against - position.counted.against
  gained = max(more_for, 0) + max(more_against, 0)
  lost = max(-more_for, 0) + max(-more_against, 0)
  ending.in_favor >= 0
    and ending.against >= 0
    and gained <= position.held + (if is_open { position.unvoted } else { position.overstruck })
    and lost <= position.held
}

pub spec fn could_all_end(positions: [Position], is_open: Bool, endings: [Ending]) -> Bool {
  endings.size == positions.size
    and every at in 0..positions.size { could_end(positions[at], is_open, endings[at]) }
}

spec fn ends_carried(threshold: Threshold, endings: [Ending]) -> Bool {
  is_carried(threshold, endings.sum(each => each.in_favor), endings.sum(each => each.against))
}

// No use of the outstanding shares reverses a settled result.
pub proof fn settled_is_safe(
  threshold: Threshold,
  positions: [Position],
  is_open: Bool,
  roll: Attendance,
  endings: [Ending],
) {
  require could_all_end(positions, is_open, endings)

  claim if decide(threshold, positions, is_open, roll).is_settled {
    ends_carried(threshold, endings) == decide(threshold, positions, is_open, roll).is_passing
  }

  endings_are_bounded(positions, is_open, endings)
}

spec fn outstanding_in(positions: [Position], is_open: Bool) -> Int {
  held = positions.sum(each => each.held)
  if is_open { return held + positions.sum(each => each.unvoted) }
  held + positions.sum(each => each.overstruck)
}

proof fn endings_are_bounded(positions: [Position], is_open: Bool, endings: [Ending]) {
  require could_all_end(positions, is_open, endings)

  spec in_favor = positions.sum(each => each.counted.in_favor)
  spec against = positions.sum(each => each.counted.against)
  spec outstanding = outstanding_in(positions, is_open)

  claim 0
    <= in_favor - positions.sum(each => min(each.held, each.counted.in_favor))
    <= endings.sum(each => each.in_favor)
    <= in_favor + outstanding
  claim 0
    <= against - positions.sum(each => min(each.held, each.counted.against))
    <= endings.sum(each => each.against)
    <= against + outstanding

  if positions.size > 0 {
    last = positions.size - 1
    endings_are_bounded(positions[..last], is_open, endings[..last])
  }
}

// If a result isn't settled, then some use of the outstanding shares does reverse it.
pub proof fn unsettled_can_be_reversed(
  threshold: Threshold,
  positions: [Position],
  is_open: Bool,
  roll: Attendance,
) {
  spec outcome = decide(threshold, positions, is_open, roll)
  spec endings = positions.map(each => worst_ending(each, is_open, outcome.is_passing))

  claim could_all_end(positions, is_open, endings)
  claim outcome.is_settled or ends_carried(threshold, endings) != outcome.is_passing

  worst_totals(positions, is_open)
}

proof fn worst_totals(positions: [Position], is_open: Bool) {
  spec if_passing = positions.map(each => worst_ending(each, is_open, true))
  spec if_failing = positions.map(each => worst_ending(each, is_open, false))
  spec in_favor = positions.sum(each => each.counted.in_favor)
  spec against = positions.sum(each => each.counted.against)
  spec outstanding = outstanding_in(positions, is_open)

  claim if_passing.sum(each => each.against) == against + outstanding
  claim if_passing.sum(each => each.in_favor)
    == in_favor - positions.sum(each => min(each.held, each.counted.in_favor))
  claim if_failing.sum(each => each.in_favor) == in_favor + outstanding
  claim if_failing.sum(each => each.against)
    == against - positions.sum(each => min(each.held, each.counted.against))
}

spec fn worst_ending(position: Position, is_open: Bool, is_passing: Bool) -> Ending {
  (in_favor, against) = (position.counted.in_favor, position.counted.against)
  free = position.held + (if is_open { position.unvoted } else { position.overstruck })
  if is_passing {
    return Ending { in_favor: max(in_favor - position.held, 0), against: against + free }
  }

  Ending { in_favor: in_favor + free, against: max(against - position.held, 0) }
}
