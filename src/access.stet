// Who is calling, and which rows they may reach. A statement takes each table from one of these
// functions, and the library adds the owner's condition, so a handler can't forget it.

import error
import json { Json }
import keys
import sql { Row }
import server/auth
import server/db { Tx }
import server/http { MaybeStaff, Staff }
import server/row
import server/tables
import server/verbs
import ./votes { Shares }

// ## Callers
// Inspectors are the library's staff, so a handler that takes a Staff is only for them.

// In order of rank, since the library knows a role by its number.
pub type Role = broker | inspector
pub Role is Json
pub Role is Row

// The first migration adds this account, which is an inspector's.
const admin_id: Str = "1"

data TokenOwner is Row { id: Int, role: Role }

// The admin's token is a setting. Every other is stored, as its hash.
pub fn sign_in(request: http.SignInRequest, admin_token: keys.Key) -> auth.SignIn<Text> {
  proof = auth.verify_key("ADMIN_TOKEN", request.bearer(), admin_token) catch e {
    return auth.key_unavailable(e)
  }

  if proof is not none {
    return auth.by_proof_lookup(proof, _ => :found(copy admin_id, Int(Role.inspector)))
  }

  auth.by_hash(request.bearer(), hash => {
    owner = Accounts.whole().find_by_token<TokenOwner>("token_hash", hash) else return :unknown
    :found("{owner.id}", Int(owner.role))
  })
}

fn account_id(user: MaybeStaff<Text>) -> Int {
  user.caller.id.to_int() else panic("sign_in names each caller by its account's number")
}

// ## Tables

pub type Accounts {}

Accounts is tables.OfMember {
  name = "account"
  member_column = "id"
}

pub fn accounts(inspector: Staff<Text>) -> sql.Writable<Accounts, sql.Everyone> {
  Accounts.whole().for_staff(inspector)
}

pub type Meetings {}
Meetings is tables.Shared { name = "meeting" }

pub type Resolutions {}
Resolutions is tables.Shared { name = "resolution" }

// The register, which has a row for each broker in each meeting.
pub type Holdings {}

Holdings is tables.Shared {
  name = "holding"
  fixed = ["meeting_id", "broker_id"]
}

pub type Positions {}
Positions is tables.Shared { name = "stored_position" }

pub fn all_positions(_: Staff<Text>) -> sql.Rows<Positions> { Positions.rows().read_only() }

pub fn all_meetings(_: Staff<Text>) -> sql.Writable<Meetings, sql.Everyone> { Meetings.rows() }

pub fn all_resolutions(_: Staff<Text>) -> sql.Writable<Resolutions, sql.Everyone> {
  Resolutions.rows()
}

pub fn all_holdings(_: Staff<Text>) -> sql.Writable<Holdings, sql.Everyone> { Holdings.rows() }

// A broker sees only the meetings whose register it's on.
pub fn visible_meetings(user: MaybeStaff<Text>) -> sql.Rows<Meetings> {
  if user.staff is not none { return Meetings.rows().read_only() }
  own = Holdings.rows().where("broker_id = {account_id(user)}")
  Meetings.rows().where("id in (select holding.meeting_id from {own})").read_only()
}

pub fn visible_resolutions(user: MaybeStaff<Text>) -> sql.Rows<Resolutions> {
  meetings = visible_meetings(user)
  Resolutions.rows().where("meeting_id in (select meeting.id from {meetings})").read_only()
}

// ## Books
// A book is everything about one broker in one meeting. Only that broker and the inspectors can
// open it, and it's a 404 to anyone else.

pub check Book {
  pub readonly id: Int,
  pub readonly meeting_id: Int,
  pub readonly account_id: Int,  // The caller's, which may be an inspector's.
}

// Every write to a book takes this lock first, so they take turns across all copies of the server.
pub check LockedBook {
  pub readonly book: Book,
  pub readonly is_open: Bool,  // The polls can't close while the lock is held.
  pub readonly is_inspector: Bool,
}

// A locked book, for the routes that only an inspector may use.
pub check Inspection { pub readonly locked: LockedBook }

data BookPath { meeting: Int, broker: Int }

pub Book is verbs.Caller<Text> {
  checks = ["the book's broker or an inspector"]

  fn admit(take by: MaybeStaff<Text>, given: BookPath, edit tx: Tx) -> Book {
    book_of(by, given, error.found(tx.one<Int>("select id from {holding_at(by, given)}")))
  }
}

pub LockedBook is verbs.Caller<Text> {
  checks = ["the book's broker or an inspector"]

  fn admit(take by: MaybeStaff<Text>, given: BookPath, edit tx: Tx) -> LockedBook {
    lock_book(by, given, edit tx)
  }
}

pub Inspection is verbs.Caller<Text> {
  checks = ["an inspector"]

  fn admit(take by: MaybeStaff<Text>, given: BookPath, edit tx: Tx) -> Inspection {
    if by.staff is none { fail error.forbidden() }
    Inspection { locked: lock_book(by, given, edit tx) }
  }
}

fn lock_book(user: MaybeStaff<Text>, path: BookPath, edit tx: Tx) -> LockedBook {
  id = error.found(tx.one<Int>("select id from {holding_at(user, path)} for update"))

  // This has to be a later statement, to see a closing that the lock had to wait for.
  is_open = row.required(
    tx.one<Bool>("select closed_at is null from {Meetings.rows()} where id = {path.meeting}")
  )
  LockedBook { book: book_of(user, path, id), is_open, is_inspector: user.staff is not none }
}

fn holding_at(user: MaybeStaff<Text>, path: BookPath) -> sql.Writable<Holdings, sql.Everyone> {
  if user.staff is none and account_id(user) != path.broker { fail error.not_found() }
  Holdings.rows().where("meeting_id = {path.meeting} and broker_id = {path.broker}")
}

fn book_of(user: MaybeStaff<Text>, path: BookPath, id: Int) -> Book {
  proved require user.staff is not none or account_id(user) == path.broker

  Book { id, meeting_id: path.meeting, account_id: account_id(user) }
}

pub fn Book.entitlement(self, edit tx: Tx) -> Shares {
  row.required(tx.one<Shares>("select entitlement from {Holdings.rows()} where id = {@id}"))
}

pub fn LockedBook.check_open(self) {
  claim succeeds == @is_open

  if not @is_open { fail error.conflict("the polls have closed", code: "closed") }
}

// A meeting's resolutions are numbered from 1 up to this.
pub fn Book.resolution_count(self, edit tx: Tx) -> Int {
  row.required(
    tx.one<Int>("select count(*) from {Resolutions.rows()} where meeting_id = {@meeting_id}")
  )
}

pub fn Inspection.set_entitlement(self, edit tx: Tx, shares: Shares) {
  tx.must_change("update {Holdings.rows()} set entitlement = {shares} where id = {@locked.book.id}")
}

pub type Proxies {}

Proxies is tables.Shared {
  name = "proxy"
  fixed = ["holding_id", "number", "kind"]
}

pub type Lines {}
Lines is tables.Shared { name = "line" }

pub fn Book.proxies(self) -> sql.Rows<Proxies> {
  Proxies.rows().where("holding_id = {@id}").read_only()
}

pub fn Book.lines(self) -> sql.Rows<Lines> { Lines.rows().where("holding_id = {@id}").read_only() }

pub fn LockedBook.proxies(self) -> sql.Writable<Proxies, sql.Everyone> {
  proved require @is_open or @is_inspector  // Inspectors can still withdraw one after the closing.

  Proxies.rows().restrict_to("holding_id = {@book.id}")
}

pub fn LockedBook.lines(self) -> sql.Writable<Lines, sql.Everyone> {
  proved require @is_open

  Lines.rows().restrict_to("holding_id = {@book.id}")
}

pub fn LockedBook.positions(self) -> sql.Writable<Positions, sql.Everyone> {
  Positions.rows().restrict_to("holding_id = {@book.id}")
}

pub type Ballots {}
Ballots is tables.Shared { name = "ballot" }

pub fn Book.ballots(self) -> sql.Rows<Ballots> {
  Ballots.rows().where("holding_id = {@id}").read_only()
}

pub fn Inspection.ballots(self) -> sql.Writable<Ballots, sql.Everyone> {
  proved require @locked.is_open

  Ballots.rows().restrict_to("holding_id = {@locked.book.id}")
}

pub type Rulings {}
Rulings is tables.Shared { name = "ruling" }

pub fn Book.rulings(self) -> sql.Rows<Rulings> {
  Rulings.rows().where("holding_id = {@id}").read_only()
}

pub fn Inspection.rulings(self) -> sql.Writable<Rulings, sql.Everyone> {
  Rulings.rows().restrict_to("holding_id = {@locked.book.id}")
}
