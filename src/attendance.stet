// Who is present at a meeting.
import json { Json }
import ./count { Position }
import ./votes { Shares }

// A broker on the register, with its position on each resolution in turn.
pub data Holder { entitlement: Shares, positions: List<Position> }

// A share that's present for one resolution is present for the whole meeting.
fn Holder.present(self) -> Shares { @positions.map(each => each.counted.total()).max() else 0 }

pub data Attendance is Json { register: Size, present: Size }

// `holders` has every broker on the register.
pub fn call_roll(holders: [Holder]) -> Attendance {
  register = holders.sum(each => Int(each.entitlement))
  present = holders.sum(each => Int(each.present()))
  Attendance { register, present }
}
