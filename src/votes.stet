// Numbers of shares, and how they're marked on one resolution.
import json { Json }
import sql { Row }

// More than any listed company has issued, and small enough that a meeting's totals fit in an Int.
pub const max_shares = 1_000_000_000_000

pub type Shares = Int where 0 <= it <= max_shares

pub data Votes { in_favor: Shares = 0, against: Shares = 0, abstain: Shares = 0 }
  where in_favor + against + abstain <= max_shares, "can't total more than a trillion shares"

pub Votes is Json { in_favor as "for" }
pub Votes is Row

pub fn Votes.total(self) -> Shares { @in_favor + @against + @abstain }

pub fn Votes.plus(self, other: Votes) -> Votes {
  Votes {
    in_favor: @in_favor + other.in_favor,
    against: @against + other.against,
    abstain: @abstain + other.abstain,
  }
}

// Returns none if `other` has more votes for some choice.
pub fn Votes.minus(self, other: Votes) -> Votes? {
  if not other.is_within(self) { return none }
  Votes {
    in_favor: @in_favor - other.in_favor,
    against: @against - other.against,
    abstain: @abstain - other.abstain,
  }
}

// Returns true if no choice has more votes than it has in `other`.
pub fn Votes.is_within(self, other: Votes) -> Bool {
  @in_favor <= other.in_favor and @against <= other.against and @abstain <= other.abstain
}

// Returns as many of the votes as `room` allows, in proportion to their choices. Rounding never
// helps the votes in favor. The rest of the room is divided in a second step, so that no choice
// gains a vote when the room shrinks, as it could if all three were rounded at once.
pub fn Votes.cut_to(self, room: Shares) -> Votes {
  claim result.total() == min(@total(), room)
  claim result.is_within(self)
  claim if @total() <= room { result == self }

  // The votes for get their proportion of the room, and those against get theirs of what's left.
  claim if @total() > room {
    is_rounded_down(result.in_favor, @in_favor * room, @total())
      and (@against + @abstain == 0
        or is_rounded_down(
          result.against,
          @against * (room - result.in_favor),
          @against + @abstain,
        ))
  }

  if @total() <= room { return self }
  in_favor = portion(@in_favor, @total(), room)
  rest = room - in_favor
  against = portion(@against, @against + @abstain, rest)
  Votes { in_favor, against, abstain: rest - against }
}

spec fn is_rounded_down(quotient: Int, dividend: Int, divisor: Int) -> Bool {
  0 <= dividend - quotient * divisor < divisor
}

// Returns what `part` gets when `whole` is cut down to `room`, rounded down.
fn portion(part: Shares, whole: Shares, room: Shares) -> Shares {
  require part <= whole and room <= whole

  claim result <= part and result <= room
  claim room - result <= whole - part

  if whole == 0 { return 0 }
  Int(i128(part) * room / whole)
}

// No choice gains a vote when the room shrinks.
pub proof fn less_room_gains_nothing(votes: Votes, less: Shares, more: Shares) {
  require less <= more

  claim votes.cut_to(less).is_within(votes.cut_to(more))

  if less < votes.total() and more < votes.total() {
    // The votes in favor grow no faster than the room, so the rest of the room grows too.
    portion_grows(votes.in_favor, votes.total(), less, more)
    portion_grows(
      votes.against,
      votes.against + votes.abstain,
      less - portion(votes.in_favor, votes.total(), less),
      more - portion(votes.in_favor, votes.total(), more),
    )
  }
}

proof fn portion_grows(part: Shares, whole: Shares, less: Shares, more: Shares) {
  require part <= whole and less <= more <= whole

  claim 0 <= portion(part, whole, more) - portion(part, whole, less) <= more - less
}
