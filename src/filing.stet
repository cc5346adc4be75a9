// A broker files and withdraws its proxies, or an inspector does that for it.
import error
import format { Flat }
import json { Json }
import sql { Row }
import server/db { Page, Tx }
import server/http { Created }
import server/row
import server/verbs { Verbs }
import ./access { Book, LockedBook, User }
import ./api { Paging }
import ./forms { Kind, Line, LineView, SentForm, VoteLine }
import ./input { NoBody }
import ./ledger { Ballot, Numbered, Statement }
import ./proxy

pub fn add_routes(edit router: http.Router<User>) {
  router.change("POST /meetings/:meeting/brokers/:broker/proxies", file_proxy)
  router.query("GET /meetings/:meeting/brokers/:broker/proxies", list_proxies)
  router.query("GET /meetings/:meeting/brokers/:broker/proxies/:number", show_proxy)
  router.change("POST /meetings/:meeting/brokers/:broker/proxies/:number/withdraw", withdraw_proxy)
}

// For each broker in each meeting.
const max_proxies = 1_000

data LineRow is Row { holding_id: Int, proxy: Int, line: Line }

fn file_proxy(locked: LockedBook, edit tx: Tx, sent: SentForm) -> Created<Numbered> {
  // A correction is only filed if its form may be corrected, going by the book as it was just read.
  claim before LockedBook.proxies(_) {
    if sent is :replacement(replacement) and replacement.replaces is some(wanted) {
      last ledger.load(locked.book) returned loaded
        and proxy.is_replaceable(
          loaded.proxies,
          wanted,
          replacement.lines.map(line => line.resolution),
        )
    }
  }

  locked.check_open()
  (book, form) = (locked.book, sent.to_form())
  named = form.lines.map(line => line.resolution)
  forms.check_resolutions(named, book.resolution_count(edit tx))

  number = row.required(tx.one<Int>("select count(*) + 1 from {book.proxies()}"))
  if number > max_proxies {
    fail error.conflict("a broker can file up to {max_proxies} proxies", code: "too_many")
  }

  if form.replaces is some(original)
      and not proxy.is_replaceable(ledger.load(book, edit tx).proxies, original, named) {
    fail error.conflict(
      "only an additional form that isn't withdrawn or wiped can be corrected",
      code: "not_replaceable",
    )
  }

  _ = tx.execute_one<Int>("""
    insert into {locked.proxies()} (holding_id, number, reference, kind, attendee, replaces, filed_by)
    values (
      {book.id}, {number}, {form.reference}, {form.kind}, {form.attendee}, {form.replaces},
      {book.account_id})
    on conflict (holding_id, reference) do nothing returning number
    """)
    else fail error.conflict("that reference has been used", code: "duplicate")

  rows = form.lines.map(line => LineRow { holding_id: book.id, proxy: number, line })
  _ = tx.insert_all(locked.lines(), rows)
  Created(Numbered { number, statement: Flat(ledger.recount(locked, edit tx)) })
}

// A proxy without its lines.
data ProxySummary is Json, Row {
  number: Int,
  reference: Text,
  kind: Kind,
  attendee: Text?,
  replaces: Int?,
  filed_by: Int,
  filed_at: Moment,
  withdrawn_by: Int?,
  withdrawn_at: Moment?,
}

fn find_proxy(book: Book, edit tx: Tx, number: Int) -> ProxySummary {
  error.found(tx.one<ProxySummary>("select * from {book.proxies()} where number = {number}"))
}

fn ballot_under(book: Book, edit tx: Tx, number: Int) -> List<VoteLine> {
  cast = tx.all<Ballot>("select * from {book.ballots()} where proxy = {number} order by resolution")
  cast.map(line => VoteLine { resolution: line.resolution, votes: Flat(line.votes) })
}

// The form stays on record. Withdrawing it again changes nothing.
fn withdraw_proxy(locked: LockedBook, edit tx: Tx, number: Int, _: NoBody) -> Statement {
  if not locked.is_inspector {
    locked.check_open()
    if not ballot_under(locked.book, edit tx, number).is_empty() {
      fail error.conflict("its attendee has voted, so ask an inspector", code: "voted")
    }
  }

  if find_proxy(locked.book, edit tx, number).withdrawn_at is none {
    tx.must_change("""
      update {locked.proxies()} set withdrawn_by = {locked.book.account_id}, withdrawn_at = clock_timestamp()
      where number = {number}
      """)
  }

  ledger.recount(locked, edit tx)
}

fn list_proxies(book: Book, edit tx: Tx, paging: Paging) -> Page<ProxySummary> {
  tx.page<ProxySummary>(book.proxies(), "number", paging.page())
}

data ProxyView is Json {
  summary: Flat<ProxySummary>,
  lines: List<LineView>,
  ballot: List<VoteLine>?,
}

// Shows a form as it was filed.
fn show_proxy(book: Book, edit tx: Tx, number: Int) -> ProxyView {
  summary = find_proxy(book, edit tx, number)
  lines = tx.all<Line>("select * from {book.lines()} where proxy = {number} order by resolution")
  ballot = if summary.kind is :legal { some(ballot_under(book, edit tx, number)) } else { none }
  ProxyView { summary: Flat(summary), lines: lines.map(line => line.view(summary.kind)), ballot }
}
