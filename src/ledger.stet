// Reads a book's proxies from the database, counts them, and saves the count.
import format { Flat }
import json { Json }
import sql { Row }
import server/db { Tx }
import ./access { Book, LockedBook }
import ./count { Count, Position }
import ./forms { Kind, Line }
import ./proxy { Proxy }
import ./votes { Shares, Votes }

data Heading is Row { number: Int, kind: Kind, withdrawn_at: Moment? }
data FiledLine is Row { proxy: Int, line: Line }
pub data Ballot is Row { proxy: Int, resolution: Int, votes: Votes }

// The proxies are in the order received. They're numbered from 1, with no gaps.
pub data Ledger { entitlement: Shares, proxies: List<Proxy> }

pub fn load(book: Book, edit tx: Tx) -> Ledger {
  headings = tx.all<Heading>("select * from {book.proxies()} order by number")
  var proxies = headings.map(heading => {
    Proxy { number: heading.number, lines: Map(), is_withdrawn: heading.withdrawn_at is not none }
  })

  for filed in tx.all<FiledLine>("select * from {book.lines()}") {
    at = filed.proxy - 1
    proxies[at].lines[filed.line.resolution] = filed.line.instruction(headings[at].kind)
  }

  for ballot in tx.all<Ballot>("select * from {book.ballots()}") {
    edit line = proxies[ballot.proxy - 1].lines.get(ballot.resolution)
      else panic("a ballot's line is in the book")
    line.record_ballot(ballot.votes)
  }

  Ledger { entitlement: book.entitlement(edit tx), proxies }
}

pub fn Ledger.find(self, number: Int) -> Proxy? {
  @proxies.first_where(each => each.number == number)
}

pub fn Ledger.count_on(self, resolution: Int) -> Count {
  count.match_entitlement(@entitlement, proxy.standing_on(@proxies, resolution))
}

pub data StatementLine is Json { resolution: Int, position: Flat<Position> }
pub data Statement is Json { entitlement: Shares, resolutions: List<StatementLine> }

// Counts every resolution afresh.
pub fn statement(book: Book, edit tx: Tx) -> Statement {
  loaded = load(book, edit tx)
  resolutions = List.filled_by(book.resolution_count(edit tx), at => {
    StatementLine { resolution: at + 1, position: Flat(loaded.count_on(at + 1).position) }
  })

  Statement { entitlement: loaded.entitlement, resolutions }
}

data PositionRow is Row { holding_id: Int, resolution: Int, position: Position }

// The reports add up what this saves, so every change to a book has to end with it.
pub fn recount(locked: LockedBook, edit tx: Tx) -> Statement {
  counted = statement(locked.book, edit tx)
  rows = counted.resolutions.map(line => {
    PositionRow {
      holding_id: locked.book.id,
      resolution: line.resolution,
      position: line.position.value,
    }
  })

  _ = tx.insert_all(locked.positions(), rows, on_conflict: """
    (holding_id, resolution) do update set
      in_favor = excluded.in_favor, against = excluded.against, abstain = excluded.abstain,
      held = excluded.held, unvoted = excluded.unvoted
    """)
  counted
}
