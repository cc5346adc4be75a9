// Who is calling, and which rows they may reach. A statement takes each table from one of these
// functions, and the library adds the owner's condition, so a handler can't forget it.
//
// The accounts, the register and their records are only handed out to be read. Their writes have
// rules of their own, and are in these parts so that no other code can go round them.
part access/accounts, access/register

import error
import json { Json }
import keys
import sql { Row }
import server/auth
import server/db { Tx }
import server/http { MaybeStaff, SignedIn, Staff }
import server/owned
import server/row
import server/tables
import server/verbs
import ./input
import ./votes { Shares }

// ## Callers
// Inspectors are the library's staff, so a handler that takes a Staff is only for them.

// In order of rank, since the library knows a role by its number.
pub type Role = broker | inspector
pub Role is Json
pub Role is Row

// The first migration adds this account, which is an inspector's.
const admin_id = 1

// Who signed in, and with which stored token. The admin's isn't one of those.
pub type User { id: Int, token_hash: [u8; 32]? = none }

data TokenOwner is Row { id: Int, role: Role }

// The admin's token is a setting. Every other is stored, as its hash.
pub fn sign_in(request: http.SignInRequest, admin_token: keys.Key) -> auth.SignIn<User> {
  proof = auth.verify_key("ADMIN_TOKEN", request.bearer(), admin_token) catch e {
    return auth.key_unavailable(e)
  }

  if proof is not none {
    return auth.by_proof_lookup_with_id(
      proof,
      _ => :found(User { id: admin_id }, Int(Role.inspector)),
      user => "{user.id}",
    )
  }

  auth.by_hash_with_id(request.bearer(), hash => find_user(hash), user => "{user.id}")
}

fn find_user(token_hash: [u8; 32]) -> auth.LookupResult<User> {
  owner = Accounts.whole().find_by_token<TokenOwner>("token_hash", token_hash) else return :unknown
  :found(User { id: owner.id, token_hash }, Int(owner.role))
}

fn account_id(user: MaybeStaff<User>) -> Int { user.caller.id.id }

// A token may be replaced between the sign-in and the change. This refuses it if it has been, and
// otherwise makes a replacement wait for the commit. Every change takes this lock before any other.
fn lock_token(caller: SignedIn<User>, edit tx: Tx) {
  hash = caller.id.token_hash else return
  tx.lock(caller.owner())
  _ = tx.one<Int>("select id from {Accounts.readable(caller.owner())} where token_hash = {hash}")
    else fail error.new(401, code: "token_replaced")
}

// Every write's caller is an Inspector, a LockedBook or an Inspection, and each refuses a query
// once it has let the caller in.
data WriteRequest { request: http.Request }

// The caller of a change that only an inspector may make, and that isn't to one book.
pub check Inspector { staff: Staff<User> }

pub Inspector is verbs.Caller<User> {
  checks = ["an inspector"]

  fn admit(take by: Staff<User>, given: WriteRequest, edit tx: Tx) -> Inspector {
    lock_token(http.caller_of_staff(by), edit tx)
    input.check_no_query(given.request)
    Inspector { staff: by }
  }
}

fn Inspector.id(self) -> Int { http.caller_of_staff(@staff).id.id }

// ## Tables
// A Staff can only read them. Writing takes a caller whose token is locked.

pub type Accounts {}

Accounts is tables.OfMember {
  name = "account"
  member_column = "id"
}

pub fn accounts(inspector: Staff<User>) -> sql.Rows<Accounts> {
  Accounts.whole().for_staff(inspector).read_only()
}

pub fn Inspector.accounts(self) -> sql.Rows<Accounts> { accounts(@staff) }

// An unknown account is a 404.
pub fn role_of(inspector: Staff<User>, edit tx: Tx, account: Int) -> Role {
  error.found(tx.one<Role>("select role from {accounts(inspector)} where id = {account}"))
}

pub type Meetings {}
Meetings is tables.Shared { name = "meeting" }

pub type Resolutions {}
Resolutions is tables.Shared { name = "resolution" }

// The register, which has a row for each broker in each meeting.
pub type Holdings {}

Holdings is tables.Shared {
  name = "holding"
  fixed = ["meeting_id", "broker_id"]
}

pub type Positions {}
Positions is tables.Shared { name = "stored_position" }

pub fn all_positions(_: Staff<User>) -> sql.Rows<Positions> { Positions.rows().read_only() }

pub fn all_meetings(_: Staff<User>) -> sql.Rows<Meetings> { Meetings.rows().read_only() }

pub fn all_resolutions(_: Staff<User>) -> sql.Rows<Resolutions> { Resolutions.rows().read_only() }

pub fn all_holdings(_: Staff<User>) -> sql.Rows<Holdings> { Holdings.rows().read_only() }

pub fn Inspector.meetings(self) -> sql.Writable<Meetings, sql.Everyone> { Meetings.rows() }
pub fn Inspector.resolutions(self) -> sql.Writable<Resolutions, sql.Everyone> { Resolutions.rows() }
pub fn Inspector.holdings(self) -> sql.Rows<Holdings> { all_holdings(@staff) }

// A broker sees only the meetings whose register it's on.
pub fn visible_meetings(user: MaybeStaff<User>) -> sql.Rows<Meetings> {
  if user.staff is not none { return Meetings.rows().read_only() }
  own = Holdings.rows().where("broker_id = {account_id(user)}")
  Meetings.rows().where("id in (select holding.meeting_id from {own})").read_only()
}

pub fn visible_resolutions(user: MaybeStaff<User>) -> sql.Rows<Resolutions> {
  meetings = visible_meetings(user)
  Resolutions.rows().where("meeting_id in (select meeting.id from {meetings})").read_only()
}

// ## Books
// A book is everything about one broker in one meeting. Only that broker and the inspectors can
// open it, and it's a 404 to anyone else.

pub check Book {
  pub readonly id: Int,
  pub readonly meeting_id: Int,
  pub readonly broker_id: Int,
  pub readonly account_id: Int,  // The caller's, which may be an inspector's.
}

// Every write to a book takes this lock, so they take turns across all copies of the server.
pub check LockedBook {
  pub readonly book: Book,
  pub readonly is_open: Bool,  // The polls can't close while the lock is held.
  pub readonly is_inspector: Bool,
}

// A locked book, for the routes that only an inspector may use.
pub check Inspection { pub readonly locked: LockedBook }

data BookPath { meeting: Int, broker: Int, request: http.Request }

pub Book is verbs.Caller<User> {
  checks = ["the book's broker or an inspector"]

  fn admit(take by: MaybeStaff<User>, given: BookPath, edit tx: Tx) -> Book {
    book_of(by, given, error.found(tx.one<Int>("select id from {holding_at(by, given)}")))
  }
}

pub LockedBook is verbs.Caller<User> {
  checks = ["the book's broker or an inspector"]

  fn admit(take by: MaybeStaff<User>, given: BookPath, edit tx: Tx) -> LockedBook {
    lock_book(by, given, edit tx)
  }
}

pub Inspection is verbs.Caller<User> {
  checks = ["an inspector"]

  fn admit(take by: MaybeStaff<User>, given: BookPath, edit tx: Tx) -> Inspection {
    if by.staff is none { fail error.forbidden() }
    Inspection { locked: lock_book(by, given, edit tx) }
  }
}

fn lock_book(user: MaybeStaff<User>, path: BookPath, edit tx: Tx) -> LockedBook {
  lock_token(user.caller, edit tx)
  id = error.found(tx.one<Int>("select id from {holding_at(user, path)} for update"))
  input.check_no_query(path.request)

  // This has to be a later statement, to see a closing that the lock had to wait for.
  is_open = row.required(
    tx.one<Bool>("select closed_at is null from {Meetings.rows()} where id = {path.meeting}")
  )
  LockedBook { book: book_of(user, path, id), is_open, is_inspector: user.staff is not none }
}

// Waits for every change to a meeting's books that's under way, and holds off any other.
pub fn Inspector.lock_books(self, edit tx: Tx, meeting: Int) {
  _ = tx.all<Int>("select id from {Holdings.rows()} where meeting_id = {meeting} for update")
}

fn holding_at(user: MaybeStaff<User>, path: BookPath) -> sql.Writable<Holdings, sql.Everyone> {
  if user.staff is none and account_id(user) != path.broker { fail error.not_found() }
  Holdings.rows().where("meeting_id = {path.meeting} and broker_id = {path.broker}")
}

fn book_of(user: MaybeStaff<User>, path: BookPath, id: Int) -> Book {
  proved require user.staff is not none or account_id(user) == path.broker

  Book { id, meeting_id: path.meeting, broker_id: path.broker, account_id: account_id(user) }
}

pub fn Book.entitlement(self, edit tx: Tx) -> Shares {
  row.required(tx.one<Shares>("select entitlement from {Holdings.rows()} where id = {@id}"))
}

pub fn LockedBook.check_open(self) {
  claim succeeds == @is_open

  if not @is_open { fail error.conflict("the polls have closed", code: "closed") }
}

// A meeting's resolutions are numbered from 1 up to this.
pub fn Book.resolution_count(self, edit tx: Tx) -> Int {
  row.required(
    tx.one<Int>("select count(*) from {Resolutions.rows()} where meeting_id = {@meeting_id}")
  )
}

pub type Proxies {}

Proxies is tables.Shared {
  name = "proxy"
  fixed = ["holding_id", "number", "kind", "replaces"]
}

pub type Lines {}
Lines is tables.Shared { name = "line" }

pub fn Book.proxies(self) -> sql.Rows<Proxies> {
  Proxies.rows().where("holding_id = {@id}").read_only()
}

pub fn Book.lines(self) -> sql.Rows<Lines> { Lines.rows().where("holding_id = {@id}").read_only() }

pub fn LockedBook.proxies(self) -> sql.Writable<Proxies, sql.Everyone> {
  proved require @is_open or @is_inspector  // Inspectors can still withdraw one after the closing.

  Proxies.rows().restrict_to("holding_id = {@book.id}")
}

pub fn LockedBook.lines(self) -> sql.Writable<Lines, sql.Everyone> {
  proved require @is_open

  Lines.rows().restrict_to("holding_id = {@book.id}")
}

pub fn LockedBook.positions(self) -> sql.Writable<Positions, sql.Everyone> {
  Positions.rows().restrict_to("holding_id = {@book.id}")
}

pub type Ballots {}
Ballots is tables.Shared { name = "ballot" }

pub fn Book.ballots(self) -> sql.Rows<Ballots> {
  Ballots.rows().where("holding_id = {@id}").read_only()
}

pub fn Inspection.ballots(self) -> sql.Writable<Ballots, sql.Everyone> {
  proved require @locked.is_open

  Ballots.rows().restrict_to("holding_id = {@locked.book.id}")
}

pub type Rulings {}
Rulings is tables.Shared { name = "ruling" }

pub fn Book.rulings(self) -> sql.Rows<Rulings> {
  Rulings.rows().where("holding_id = {@id}").read_only()
}

pub fn Inspection.rulings(self) -> sql.Writable<Rulings, sql.Everyone> {
  Rulings.rows().restrict_to("holding_id = {@locked.book.id}")
}
