// The result of a resolution, and whether the outstanding shares could reverse it.
import format { Flat }
import json { Json }
import sql { Row }
import ./attendance { Attendance }
import ./count { Position }
import ./votes { Shares, Votes }

// How much of its basis a resolution needs.
pub type Threshold = majority | two_thirds | three_quarters
pub Threshold is Json
pub Threshold is Row

// The votes for and against, those and the abstentions, or the whole register.
pub type Basis = cast | counted | register
pub Basis is Json
pub Basis is Row

fn Basis.side_against(self, votes: Votes) -> Shares {
  if self is :counted { votes.against + votes.abstain } else { votes.against }
}

pub data Rule { threshold: Threshold, basis: Basis }

pub data Tally { in_favor: Int, against: Int, abstain: Int }
pub Tally is Json { in_favor as "for" }

pub data Totals is Json {
  counted: Tally,
  held: Int,
  unvoted: Int,
  overstruck: Int,
  outstanding: Int,
}

// A resolution's vote, apart from the quorum. It's safe if the outstanding shares can't change
// whether it reaches its threshold.
pub data Vote { totals: Totals, is_reached: Bool, is_safe: Bool }

pub data Outcome is Json {
  totals: Flat<Totals>,
  non_votes: Int,
  is_passing: Bool,
  is_settled: Bool,
}

// `positions` has one for each broker in the meeting.
pub fn count_vote(rule: Rule, register: Size, positions: [Position], is_open: Bool) -> Vote {
  spec found = result.totals

  claim found.counted.in_favor == positions.sum(each => each.counted.in_favor)
  claim found.counted.against == positions.sum(each => each.counted.against)
  claim found.counted.abstain == positions.sum(each => each.counted.abstain)
  claim found.held == positions.sum(each => each.held)
  claim found.unvoted == positions.sum(each => each.unvoted)
  claim found.overstruck == positions.sum(each => each.overstruck)
  claim found.outstanding == found.held + (if is_open { found.unvoted } else { found.overstruck })
  claim result.is_reached == is_carried(rule, register, total_of(positions))
  claim result.is_safe
    == (is_carried(rule, register, worst_total(positions, is_open, result.is_reached))
      == result.is_reached)

  in_favor = positions.sum(each => Int(each.counted.in_favor))
  against = positions.sum(each => Int(each.counted.against))
  abstain = positions.sum(each => Int(each.counted.abstain))
  held = positions.sum(each => Int(each.held))
  unvoted = positions.sum(each => Int(each.unvoted))
  overstruck = positions.sum(each => Int(each.overstruck))
  outstanding = positions.sum(each => each.outstanding(is_open))
  opposed = positions.sum(each => Int(rule.basis.side_against(each.counted)))
  proof side_against_adds_up(rule.basis, positions)
  is_reached = rule.is_reached(in_favor, opposed, register)

  // At worst, every outstanding share goes to the losing side, and each held one also takes the
  // place of a winning vote from the same broker.
  is_safe = if is_reached {
    displaced = positions.sum(each => Int(min(each.held, each.counted.in_favor)))
    rule.is_reached(in_favor - displaced, opposed + outstanding, register)
  } else {
    displaced = positions.sum(each => Int(min(each.held, rule.basis.side_against(each.counted))))
    not rule.is_reached(in_favor + outstanding, opposed - displaced, register)
  }

  counted = Tally { in_favor, against, abstain }
  Vote { totals: Totals { counted, held, unvoted, overstruck, outstanding }, is_reached, is_safe }
}

pub fn Vote.decide(self, roll: Attendance) -> Outcome {
  spec found = result.totals.value.counted

  claim result.totals.value == @totals
  claim found.in_favor + found.against + found.abstain + result.non_votes == roll.present
  claim result.is_passing == (roll.is_met and @is_reached)

  // It's settled exactly if it would come out the same whether an unsafe vote or an unsettled
  // quorum were reversed, or both, or neither.
  spec other_vote = if @is_safe { @is_reached } else { not @is_reached }
  spec other_quorum = if roll.is_settled { roll.is_met } else { not roll.is_met }

  claim result.is_settled == every vote in [@is_reached, other_vote] {
    every quorum in [roll.is_met, other_quorum] { (vote and quorum) == result.is_passing }
  }

  counted = @totals.counted
  non_votes = roll.present - (counted.in_favor + counted.against + counted.abstain)
  is_passing = @is_reached and roll.is_met

  // A pass needs both the vote and the quorum to hold, and a failure needs only one to stay short.
  is_settled = if is_passing {
    @is_safe and roll.is_settled
  } else {
    (not @is_reached and @is_safe) or (not roll.is_met and roll.is_settled)
  }

  Outcome { totals: Flat(@totals), non_votes, is_passing, is_settled }
}

// This divides, since a multiple of the outstanding shares may not fit in an Int.
fn Rule.is_reached(self, in_favor: Int, opposed: Int, register: Size) -> Bool {
  against = if @basis is :register { register - in_favor } else { opposed }
  match @threshold {
    :majority => in_favor > against
    :two_thirds => in_favor > 0 and in_favor / 2 >= against
    :three_quarters => in_favor > 0 and in_favor / 3 >= against
  }
}

// ## What "settled" promises

spec fn is_carried(rule: Rule, register: Int, total: Ending) -> Bool {
  whole = match rule.basis {
    :cast => total.in_favor + total.against
    :counted => total.in_favor + total.against + total.abstain
    :register => register
  }

  total.in_favor > 0 and match rule.threshold {
    :majority => 2 * total.in_favor > whole
    :two_thirds => 3 * total.in_favor >= 2 * whole
    :three_quarters => 4 * total.in_favor >= 3 * whole
  }
}

// How one broker's shares might be counted in the end, or those of all brokers.
pub spec data Ending { in_favor: Int, against: Int, abstain: Int }

spec fn total_of(positions: [Position]) -> Ending {
  Ending {
    in_favor: positions.sum(each => each.counted.in_favor),
    against: positions.sum(each => each.counted.against),
    abstain: positions.sum(each => each.counted.abstain),
  }
}

proof fn side_against_adds_up(basis: Basis, positions: [Position]) {
  spec total = total_of(positions)
  spec displaced = positions.sum(each => min(each.held, basis.side_against(each.counted)))

  claim positions.sum(each => basis.side_against(each.counted))
    == total.against + (if basis is :counted { total.abstain } else { 0 })
  claim displaced
    == if basis is :counted {
      positions.sum(each => min(each.held, each.counted.against + each.counted.abstain))
    } else {
      positions.sum(each => min(each.held, each.counted.against))
    }
}

// Held shares can be cast any way. So can unvoted ones while the polls are open, and after that
// just those that are overstruck. A counted vote is only lost by giving its place to a held share.
pub spec fn could_end(position: Position, is_open: Bool, ending: Ending) -> Bool {
  more_for = ending.in_favor - position.counted.in_favor
  more_against = ending.against - position.counted.against
  more_abstain = ending.abstain - position.counted.abstain
  gained = max(more_for, 0) + max(more_against, 0) + max(more_abstain, 0)
  lost = max(-more_for, 0) + max(-more_against, 0) + max(-more_abstain, 0)
  ending.in_favor >= 0
    and ending.against >= 0
    and ending.abstain >= 0
    and gained <= position.held + (if is_open { position.unvoted } else { position.overstruck })
    and lost <= position.held
}

pub spec fn could_all_end(positions: [Position], is_open: Bool, endings: [Ending]) -> Bool {
  endings.size == positions.size
    and every at in 0..positions.size { could_end(positions[at], is_open, endings[at]) }
}

spec fn ends_carried(rule: Rule, register: Int, endings: [Ending]) -> Bool {
  total = Ending {
    in_favor: endings.sum(each => each.in_favor),
    against: endings.sum(each => each.against),
    abstain: endings.sum(each => each.abstain),
  }

  is_carried(rule, register, total)
}

// No use of the outstanding shares reverses a safe vote.
pub proof fn safe_vote_stands(
  rule: Rule,
  register: Size,
  positions: [Position],
  is_open: Bool,
  endings: [Ending],
) {
  require could_all_end(positions, is_open, endings)

  claim if count_vote(rule, register, positions, is_open).is_safe {
    ends_carried(rule, register, endings)
      == count_vote(rule, register, positions, is_open).is_reached
  }

  endings_are_bounded(positions, is_open, endings)
}

spec fn outstanding_in(positions: [Position], is_open: Bool) -> Int {
  held = positions.sum(each => each.held)
  if is_open { return held + positions.sum(each => each.unvoted) }
  held + positions.sum(each => each.overstruck)
}

proof fn endings_are_bounded(positions: [Position], is_open: Bool, endings: [Ending]) {
  require could_all_end(positions, is_open, endings)

  spec in_favor = positions.sum(each => each.counted.in_favor)
  spec against = positions.sum(each => each.counted.against)
  spec not_for = against + positions.sum(each => each.counted.abstain)
  spec outstanding = outstanding_in(positions, is_open)

  claim 0
    <= in_favor - positions.sum(each => min(each.held, each.counted.in_favor))
    <= endings.sum(each => each.in_favor)
    <= in_favor + outstanding
  claim 0
    <= against - positions.sum(each => min(each.held, each.counted.against))
    <= endings.sum(each => each.against)
    <= against + outstanding
  claim 0
    <= not_for - positions.sum(each => min(each.held, each.counted.against + each.counted.abstain))
    <= endings.sum(each => each.against) + endings.sum(each => each.abstain)
    <= not_for + outstanding

  if positions.size > 0 {
    last = positions.size - 1
    endings_are_bounded(positions[..last], is_open, endings[..last])
  }
}

// If a vote isn't safe, then some use of the outstanding shares does reverse it.
pub proof fn unsafe_vote_can_be_reversed(
  rule: Rule,
  register: Size,
  positions: [Position],
  is_open: Bool,
) {
  spec vote = count_vote(rule, register, positions, is_open)
  spec endings = positions.map(each => worst_ending(each, is_open, vote.is_reached))

  claim could_all_end(positions, is_open, endings)
  claim vote.is_safe or ends_carried(rule, register, endings) != vote.is_reached

  worst_endings_add_up(positions, is_open, vote.is_reached)
}

proof fn worst_endings_add_up(positions: [Position], is_open: Bool, is_reached: Bool) {
  spec endings = positions.map(each => worst_ending(each, is_open, is_reached))
  spec total = worst_total(positions, is_open, is_reached)

  claim endings.sum(each => each.in_favor) == total.in_favor
  claim endings.sum(each => each.against) == total.against
  claim endings.sum(each => each.abstain) == total.abstain
}

spec fn worst_total(positions: [Position], is_open: Bool, is_reached: Bool) -> Ending {
  Ending { in_favor, against, abstain } = total_of(positions)
  free = outstanding_in(positions, is_open)
  if is_reached {
    lost = positions.sum(each => min(each.held, each.counted.in_favor))
    return Ending { in_favor: in_favor - lost, against: against + free, abstain }
  }

  lost_against = positions.sum(each => min(each.held, each.counted.against))
  lost_in_all = positions.sum(each => min(each.held, each.counted.against + each.counted.abstain))
  Ending {
    in_favor: in_favor + free,
    against: against - lost_against,
    abstain: abstain - (lost_in_all - lost_against),
  }
}

spec fn worst_ending(position: Position, is_open: Bool, is_reached: Bool) -> Ending {
  Votes { in_favor, against, abstain } = position.counted
  free = position.held + (if is_open { position.unvoted } else { position.overstruck })
  if is_reached {
    return Ending { in_favor: max(in_favor - position.held, 0), against: against + free, abstain }
  }

  Ending {
    in_favor: in_favor + free,
    against: max(against - position.held, 0),
    abstain: max(abstain - max(position.held - against, 0), 0),
  }
}
