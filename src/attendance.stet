// Who is present at a meeting, whether they make its quorum, and whether the outstanding shares
// could change that.
import json { Json }
import sql { Row }
import ./count { Position }
import ./votes { Shares }

// How much of the register has to be present.
pub type Quorum = no_quorum | one_third | majority
pub Quorum is Json { no_quorum as "none" }
pub Quorum is Row { no_quorum as "none" }

fn Quorum.needed(self, register: Size) -> Size {
  match self {
    :no_quorum => 0
    :one_third => max(register.ceil_div(3), 1)
    :majority => register / 2 + 1
  }
}

// A broker on the register, with its position on each resolution in turn.
pub data Holder { entitlement: Shares, positions: List<Position> }

// A share that's present for one resolution is present for the whole meeting, so a broker has as
// many present as `shares` finds on its best resolution, and never fewer than zero.
fn Holder.most(self, shares: fn(Position) -> Int) -> Int {
  var most = 0
  for position in @positions { most = max(most, shares(position)) }
  most
}

fn Holder.present(self) -> Int { @most(each => each.counted.total()) }

// Each held share could take a counted one away.
fn Holder.fewest_present(self) -> Int { @most(each => each.counted.total() - each.held) }

// Every outstanding share could be counted, even on top of a full entitlement.
fn Holder.most_present(self, is_open: Bool) -> Int {
  @most(each => {
    Int(each.counted.total()) + each.held + (if is_open { each.unvoted } else { each.overstruck })
  })
}

pub data Attendance is Json {
  register: Size,
  needed: Size,
  present: Size,
  is_met: Bool,
  is_settled: Bool,
}

// `holders` has every broker on the register.
pub fn call_roll(quorum: Quorum, holders: [Holder], is_open: Bool) -> Attendance {
  register = holders.sum(each => Int(each.entitlement))
  needed = quorum.needed(register)
  present = holders.sum(each => each.present())
  is_met = present >= needed
  is_settled = if is_met {
    holders.sum(each => each.fewest_present()) >= needed
  } else {
    holders.sum(each => each.most_present(is_open)) < needed
  }

  Attendance { register, needed, present, is_met, is_settled }
}
