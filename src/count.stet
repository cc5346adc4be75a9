// Matches the lines that stand on a resolution against a broker's entitlement.
import json { Json }
import sql { Row }
import ./proxy { Entry }
import ./votes { Shares, Votes }

// Where one broker stands on one resolution. Each share of its entitlement is either counted or
// unvoted, and the held shares are those that its proxies claim beyond that. The overstruck
// shares are the unvoted ones that only a ruling keeps its lines from claiming.
pub data Position is Row { counted: Votes, held: Size, unvoted: Shares, overstruck: Shares = 0 }
pub Position is Json { skip overstruck }  // Only the inspectors' reports show those.

// Returns the shares that could still be counted. A settled vote and quorum both go by this.
pub fn Position.outstanding(self, is_open: Bool) -> Int {
  @held + (if is_open { @unvoted } else { @overstruck })
}

// What became of one line. Its unvoted shares are an attendee's.
pub data Allotment is Json { proxy: Int, counted: Votes, held: Shares, unvoted: Shares }

pub data Count { position: Position, allotments: List<Allotment> }

// Gives each entry in turn as much of the entitlement as is left, and holds the rest of it.
pub fn match_entitlement(entitlement: Shares, entries: [Entry]) -> Count {
  spec counted = result.position.counted
  spec claimed = entries.sum(entry => entry.shares())

  claim counted.total() <= entitlement
  claim counted.total() + result.position.unvoted == entitlement
  claim result.position.held == max(claimed - entitlement, 0)

  // Struck shares are overstruck as far as the entitlement now has room for them.
  claim result.position.overstruck
    == min(entries.sum(entry => entry.struck), max(entitlement - claimed, 0))
  claim result.position.overstruck <= result.position.unvoted

  // No vote is made up.
  claim counted.in_favor <= entries.sum(entry => entry.marked().in_favor)
  claim counted.against <= entries.sum(entry => entry.marked().against)
  claim counted.abstain <= entries.sum(entry => entry.marked().abstain)

  // Nor is a ballot counted for more than its legal proxy passes.
  claim counted.in_favor <= entries.sum(entry => entry.in_full().in_favor)
  claim counted.against <= entries.sum(entry => entry.in_full().against)
  claim counted.abstain <= entries.sum(entry => entry.in_full().abstain)

  // No vote is lost, unless as many shares are held.
  claim counted.total() + result.position.held
    >= entries.sum(entry => min(entry.marked().total(), entry.shares()))

  // Each line gets what the lines before it have left, so the excess is held from the last.
  claim result.allotments.size == entries.size
  claim every at in 0..entries.size { is_allotted(result.allotments[at], entitlement, entries, at) }

  // No line has shares held while a later one has votes counted.
  claim every later in 0..entries.size {
    every earlier in 0..later {
      result.allotments[earlier].held == 0 or result.allotments[later].counted.total() == 0
    }
  }

  // The lines add up to the position.
  claim counted.in_favor == result.allotments.sum(line => line.counted.in_favor)
  claim counted.against == result.allotments.sum(line => line.counted.against)
  claim counted.abstain == result.allotments.sum(line => line.counted.abstain)
  claim result.position.held == result.allotments.sum(line => line.held)
  claim result.position.unvoted
    == result.allotments.sum(line => line.unvoted) + max(entitlement - claimed, 0)

  var room: Shares = entitlement, total = Votes {}, held: Size = 0, allotments = List<Allotment>()
  for at, entry in entries {
    invariant held - room == entries[..at].sum(each => each.shares()) - entitlement
    invariant held == 0 or room == 0
    invariant allotments.size == at
    invariant every done in 0..at { is_allotted(allotments[done], entitlement, entries, done) }
    invariant every done in 0..at { allotments[done].held == 0 or room == 0 }
    invariant every later in 0..at {
      every earlier in 0..later {
        allotments[earlier].held == 0 or allotments[later].counted.total() == 0
      }
    }

    invariant total.total() + allotments.sum(line => line.unvoted) + room == entitlement

    allotment = allot(entry, room)
    proof votes.less_room_gains_nothing(entry.marked(), min(entry.shares(), room), entry.shares())
    room -= min(entry.shares(), room)
    total = total.plus(allotment.counted)
    held += allotment.held
    allotments.push(allotment)
  }

  overstruck = min(entries.sum(entry => Int(entry.struck)), room)
  Count {
    position: Position { counted: total, held, unvoted: entitlement - total.total(), overstruck },
    allotments,
  }
}

pub spec fn is_allotted(line: Allotment, entitlement: Int, entries: [Entry], at: Int) -> Bool {
  entry = entries.get(at) else return false
  left = max(entitlement - entries[..at].sum(each => each.shares()), 0)
  line.proxy == entry.proxy
    and line.held == max(entry.shares() - left, 0)
    and line.counted == entry.marked().cut_to(entry.shares() - line.held)
    and line.counted.total() + line.held + line.unvoted == entry.shares()
}

fn allot(entry: Entry, room: Shares) -> Allotment {
  granted = min(entry.shares(), room)
  counted = entry.marked().cut_to(granted)
  Allotment {
    proxy: entry.proxy,
    counted,
    held: entry.shares() - granted,
    unvoted: granted - counted.total(),
  }
}
