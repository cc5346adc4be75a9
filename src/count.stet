// Matches the lines that stand on a resolution against a broker's entitlement.
import json { Json }
import sql { Row }
import ./proxy { Entry }
import ./votes { Shares, Votes }

// Where one broker stands on one resolution. Each share of its entitlement is either counted or
// unvoted, and the held shares are those that its proxies claim beyond that.
pub data Position is Json, Row { counted: Votes, held: Size, unvoted: Shares }

// What became of one line. Its unvoted shares are an attendee's.
pub data Allotment is Json { proxy: Int, counted: Votes, held: Shares, unvoted: Shares }

pub data Count { position: Position, allotments: List<Allotment> }

// Gives each entry in turn as much of the entitlement as is left, and holds the rest of it.
pub fn match_entitlement(entitlement: Shares, entries: [Entry]) -> Count {
  spec counted = result.position.counted
  spec claimed = entries.sum(entry => entry.shares())

  claim counted.total() <= entitlement
  claim counted.total() + result.position.unvoted == entitlement
  claim result.position.held == max(claimed - entitlement, 0)

  // No vote is made up.
  claim counted.in_favor <= entries.sum(entry => entry.marked().in_favor)
  claim counted.against <= entries.sum(entry => entry.marked().against)
  claim counted.abstain <= entries.sum(entry => entry.marked().abstain)

  // No vote is lost, unless as many shares are held.
  claim counted.total() + result.position.held
    >= entries.sum(entry => min(entry.marked().total(), entry.shares()))

  var room: Shares = entitlement, total = Votes {}, held: Size = 0, allotments = List<Allotment>()
  for at, entry in entries {
    invariant held - room == entries[..at].sum(each => each.shares()) - entitlement
    invariant held == 0 or room == 0

    allotment = allot(entry, room)
    room -= min(entry.shares(), room)
    total = total.plus(allotment.counted)
    held += allotment.held
    allotments.push(allotment)
  }

  Count {
    position: Position { counted: total, held, unvoted: entitlement - total.total() },
    allotments,
  }
}

fn allot(entry: Entry, room: Shares) -> Allotment {
  granted = min(entry.shares(), room)
  counted = entry.marked().cut_to(granted)
  Allotment {
    proxy: entry.proxy,
    counted,
    held: entry.shares() - granted,
    unvoted: granted - counted.total(),
  }
}
