// Who is present at a meeting, whether they make its quorum, and whether the outstanding shares
// could change that.
import json { Json }
import sql { Row }
import ./count { Position }

// How much of the register has to be present.
pub type Quorum = no_quorum | one_third | majority
pub Quorum is Json { no_quorum as "none" }
pub Quorum is Row { no_quorum as "none" }

fn Quorum.needed(self, register: Size) -> Size {
  match self {
    :no_quorum => 0
    :one_third => max(register.ceil_div(3), 1)
    :majority => register / 2 + 1
  }
}

// How many of one broker's shares are present, and the fewest and most that could be in the end.
pub data Presence { now: Size = 0, fewest: Size = 0, most: Size = 0 }

// Takes in the broker's position on one more resolution. A share that's present for one resolution
// is present for the whole meeting. Each held share could take a counted one away, and every
// outstanding one could be counted, even on top of a full entitlement.
pub fn Presence.including(self, position: Position, is_open: Bool) -> Presence {
  counted = Int(position.counted.total())
  outstanding = position.held + (if is_open { position.unvoted } else { position.overstruck })
  Presence {
    now: max(@now, counted),
    fewest: max(@fewest, counted - position.held),
    most: max(@most, counted + outstanding),
  }
}

pub data Attendance is Json {
  register: Size,
  needed: Size,
  present: Size,
  is_met: Bool,
  is_settled: Bool,
}

// `brokers` has one for each broker on the register.
pub fn call_roll(quorum: Quorum, register: Size, brokers: [Presence]) -> Attendance {
  needed = quorum.needed(register)
  present = brokers.sum(each => Int(each.now))
  is_met = present >= needed
  is_settled = if is_met {
    brokers.sum(each => Int(each.fewest)) >= needed
  } else {
    brokers.sum(each => Int(each.most)) < needed
  }

  Attendance { register, needed, present, is_met, is_settled }
}
