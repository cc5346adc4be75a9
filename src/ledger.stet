// Reads a book's proxies from the database, and counts them.
import format { Flat }
import json { Json }
import sql { Row }
import server/db { Tx }
import ./access { Book }
import ./count { Count, Position }
import ./proxy { Instruction, Proxy }
import ./votes { Shares, Votes }

pub type Kind = additional | replacement
pub Kind is Json
pub Kind is Row

// A form's line, as it was filed.
pub data Line is Row { resolution: Int, votes: Votes }

fn Line.instruction(self, kind: Kind) -> Instruction {
  match kind {
    :additional => :add(@votes)
    :replacement => :replace(@votes)
  }
}

data Form is Row { number: Int, kind: Kind }
data FiledLine is Row { proxy: Int, line: Line }

// Returns the book's proxies in the order received. They're numbered from 1, with no gaps.
pub fn load(book: Book, edit tx: Tx) -> List<Proxy> {
  forms = tx.all<Form>("select * from {book.proxies()} order by number")
  var proxies = forms.map(form => Proxy { number: form.number, lines: Map() })
  for filed in tx.all<FiledLine>("select * from {book.lines()}") {
    at = filed.proxy - 1
    proxies[at].lines[filed.line.resolution] = filed.line.instruction(forms[at].kind)
  }

  proxies
}

pub fn count_on(book: Book, proxies: [Proxy], resolution: Int) -> Count {
  count.match_entitlement(book.entitlement, proxy.standing_on(proxies, resolution))
}

pub data StatementLine is Json { resolution: Int, position: Flat<Position> }
pub data Statement is Json { entitlement: Shares, resolutions: List<StatementLine> }

// Counts every resolution afresh.
pub fn statement(book: Book, edit tx: Tx) -> Statement {
  proxies = load(book, edit tx)
  resolutions = List.filled_by(book.resolution_count(edit tx), at => {
    StatementLine { resolution: at + 1, position: Flat(count_on(book, proxies, at + 1).position) }
  })

  Statement { entitlement: book.entitlement, resolutions }
}
