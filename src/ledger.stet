// Reads a book's proxies from the database, counts them, and saves the count.
import format { Flat }
import json { Json }
import sql { Row }
import server/db { Tx }
import ./access { Book, LockedBook, User }
import ./count { Count, Position }
import ./forms { Kind, Line }
import ./proxy { Instruction, Proxy }
import ./strike { Strike }
import ./votes { Shares, Votes }

data FiledProxy is Row { number: Int, kind: Kind, replaces: Int?, withdrawn_at: Moment? }
data FiledLine is Row { proxy: Int, line: Line }
pub data Ballot is Row { proxy: Int, resolution: Int, votes: Votes }
pub data Ruling is Row { proxy: Int, resolution: Int, strike: Strike }

// The proxies are in the order received. They're numbered from 1, with no gaps, and their lines are
// as the ballots and rulings have left them.
pub data Ledger { entitlement: Shares, proxies: List<Proxy> }

pub fn load(book: Book, edit tx: Tx) -> Ledger {
  filed_proxies = tx.all<FiledProxy>("select * from {book.proxies()} order by number")
  proxies = filed_proxies.map(filed => {
    Proxy { number: filed.number, lines: Map(), is_withdrawn: filed.withdrawn_at is not none }
  })

  var loaded = Ledger { entitlement: book.entitlement(edit tx), proxies }
  for filed in tx.all<FiledLine>("select * from {book.lines()}") {
    at = filed.proxy - 1
    instruction = filed.line.instruction(filed_proxies[at].kind, filed_proxies[at].replaces)
    loaded.proxies[at].lines[filed.line.resolution] = instruction
  }

  for ballot in tx.all<Ballot>("select * from {book.ballots()}") {
    loaded.line(ballot.proxy, ballot.resolution).record_ballot(ballot.votes)
  }

  for ruling in tx.all<Ruling>("select * from {book.rulings()} where withdrawn_at is null") {
    ruling.strike.take_from(edit loaded.proxies[ruling.proxy - 1], ruling.resolution)
  }

  loaded
}

fn Ledger.line(self, number: Int, resolution: Int) -> edit Instruction {
  @proxies[number - 1].lines.get(resolution) else panic("a foreign key names a line of this book")
}

pub fn Ledger.find(self, number: Int) -> Proxy? {
  @proxies.first_where(each => each.number == number)
}

pub fn Ledger.count_on(self, resolution: Int) -> Count {
  spec standing = proxy.standing_in(@proxies, resolution)

  claim result.position.counted.total() + result.position.unvoted == @entitlement
  claim result.position.held == max(standing.sum(entry => entry.shares()) - @entitlement, 0)
  claim result.position.overstruck == min(
    standing.sum(entry => entry.struck),
    max(@entitlement - standing.sum(entry => entry.shares()), 0),
  )
  claim result.allotments.size == standing.size
  claim every at in 0..standing.size {
    count.is_allotted(result.allotments[at], @entitlement, standing, at)
  }

  count.match_entitlement(@entitlement, proxy.standing_on(@proxies, resolution))
}

pub data StatementLine is Json { resolution: Int, position: Flat<Position> }
pub data Statement is Json { entitlement: Shares, resolutions: List<StatementLine> }

// The reply to a new proxy or ruling.
pub data Numbered is Json { number: Int, statement: Flat<Statement> }

// Counts every resolution afresh.
pub fn statement(book: Book, edit tx: Tx) -> Statement {
  loaded = load(book, edit tx)
  resolutions = List.filled_by(book.resolution_count(edit tx), at => {
    StatementLine { resolution: at + 1, position: Flat(loaded.count_on(at + 1).position) }
  })

  Statement { entitlement: loaded.entitlement, resolutions }
}

data PositionRow is Row { holding_id: Int, resolution: Int, position: Position }

// The reports add up what this saves, so every change to a book has to end with it. If one doesn't,
// the database refuses to commit it.
pub fn recount(locked: LockedBook, edit tx: Tx) -> Statement {
  counted = statement(locked.book, edit tx)
  rows = counted.resolutions.map(line => {
    PositionRow {
      holding_id: locked.book.id,
      resolution: line.resolution,
      position: line.position.value,
    }
  })

  _ = tx.insert_all(locked.positions(), rows, on_conflict: """
    (holding_id, resolution) do update set
      in_favor = excluded.in_favor, against = excluded.against, abstain = excluded.abstain,
      held = excluded.held, unvoted = excluded.unvoted, overstruck = excluded.overstruck
    """)
  counted
}
