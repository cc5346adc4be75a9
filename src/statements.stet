// What has become of one broker's proxies.
import error
import format { Flat }
import json { Json }
import server/db { Tx }
import server/http
import server/verbs { Verbs }
import ./access { Book, User }
import ./count { Allotment, Position }
import ./ledger { Statement }
import ./votes { Shares }

pub fn add_routes(edit router: http.Router<User>) {
  router.query("GET /meetings/:meeting/brokers/:broker", show_statement)
  router.query("GET /meetings/:meeting/brokers/:broker/resolutions/:resolution", show_breakdown)
}

fn show_statement(book: Book, edit tx: Tx) -> Statement { ledger.statement(book, edit tx) }

data Breakdown is Json { entitlement: Shares, position: Flat<Position>, proxies: List<Allotment> }

// Shows each proxy that stands on a resolution, with how much of it is counted and held.
fn show_breakdown(book: Book, edit tx: Tx, resolution: Int) -> Breakdown {
  if not (1 <= resolution <= book.resolution_count(edit tx)) { fail error.not_found() }
  loaded = ledger.load(book, edit tx)
  counted = loaded.count_on(resolution)
  Breakdown {
    entitlement: loaded.entitlement,
    position: Flat(counted.position),
    proxies: counted.allotments,
  }
}
