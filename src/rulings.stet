// Inspectors rule on held shares, before or after the polls close. A broker can read its own
// rulings.
import error
import format { Flat }
import json { Json }
import sql { Row }
import server/db { Page, Tx }
import server/http { Created }
import server/row
import server/verbs { Verbs }
import ./access { Book, Inspection, User }
import ./api { Paging }
import ./input { NoBody }
import ./ledger { Numbered, Ruling, Statement }
import ./proxy
import ./strike { Refusal, Strike }
import ./votes { Shares, Votes }

pub fn add_routes(edit router: http.Router<User>) {
  router.change("POST /meetings/:meeting/brokers/:broker/rulings", add_ruling)
  router.query("GET /meetings/:meeting/brokers/:broker/rulings", list_rulings)
  router.change("POST /meetings/:meeting/brokers/:broker/rulings/:number/withdraw", withdraw_ruling)
}

// These have the names that they do on a form's line.
data Struck is Row {
  in_favor: Shares = 0,
  against: Shares = 0,
  abstain: Shares = 0,
  passed: Shares = 0,
}
  where 1 <= in_favor + against + abstain + passed <= votes.max_shares,
    "must total from 1 to a trillion shares"

Struck is Json {
  in_favor as "for"
  passed as "shares"
}

type Reason = Text where 1 <= it.char_count() <= 1_000

data NewRuling is Json { proxy: Int, resolution: Int, strike: Struck, reason: Reason }
data RulingRow is Row { holding_id: Int, number: Int, ruling: Ruling, reason: Text, ruled_by: Int }

fn add_ruling(inspection: Inspection, edit tx: Tx, new: NewRuling) -> Created<Numbered> {
  // What's saved strikes only excess, going by the same book as it was read under its lock.
  claim before Tx.insert<access.Rulings, sql.Everyone, RulingRow>(_, _, saved) {
    saved.holding_id == inspection.locked.book.id
      and last ledger.load(inspection.locked.book) returned loaded
      and saved.ruling.strike.is_allowed(
        saved.ruling.proxy,
        loaded.entitlement,
        proxy.standing_in(loaded.proxies, saved.ruling.resolution),
      )
  }

  // A second ruling would have to be judged by what the first had left.
  claim Tx.insert.calls.size <= 1
  claim if succeeds { Tx.insert called }
  claim never uses db.Db except [ledger.load, Tx.one, Tx.insert, ledger.recount]

  book = inspection.locked.book
  Struck { in_favor, against, abstain, passed } = new.strike
  wanted = Strike { votes: Votes { in_favor, against, abstain }, passed }

  loaded = ledger.load(book, edit tx)
  standing = proxy.standing_on(loaded.proxies, new.resolution)
  if wanted.refusal(new.proxy, loaded.entitlement, standing) is some(refusal) {
    fail refuse(refusal)
  }

  number = row.required(tx.one<Int>("select count(*) + 1 from {book.rulings()}"))
  tx.insert(inspection.rulings(), RulingRow {
    holding_id: book.id,
    number,
    ruling: Ruling { proxy: new.proxy, resolution: new.resolution, strike: wanted },
    reason: new.reason,
    ruled_by: book.account_id,
  })

  Created(Numbered { number, statement: Flat(ledger.recount(inspection.locked, edit tx)) })
}

fn refuse(refusal: Refusal) -> error.Error {
  match refusal {
    :not_standing =>
      error.conflict("that proxy doesn't stand on that resolution", code: "not_standing")
    :not_on_proxy => error.conflict("that proxy doesn't have those shares", code: "not_on_proxy")
    :over_excess => error.conflict("that's more shares than are held", code: "over_excess")
  }
}

data RulingView is Json, Row {
  number: Int,
  proxy: Int,
  resolution: Int,
  strike: Struck,
  reason: Text,
  ruled_by: Int,
  ruled_at: Moment,
  withdrawn_by: Int?,
  withdrawn_at: Moment?,
}

fn list_rulings(book: Book, edit tx: Tx, paging: Paging) -> Page<RulingView> {
  tx.page<RulingView>(book.rulings(), "number", paging.page())
}

// Gives back the struck shares. The ruling stays on record, and withdrawing it again changes
// nothing.
fn withdraw_ruling(inspection: Inspection, edit tx: Tx, number: Int, _: NoBody) -> Statement {
  tx.must_change("""
    update {inspection.rulings()}
    set withdrawn_by = coalesce(withdrawn_by, {inspection.locked.book.account_id}),
      withdrawn_at = coalesce(withdrawn_at, clock_timestamp())
    where number = {number}
    """)
  ledger.recount(inspection.locked, edit tx)
}
