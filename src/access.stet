// Who is calling, and which rows they may reach. A statement takes each table from one of these
// functions, and the library adds the owner's condition, so a handler can't forget it.

import json { Json }
import keys
import sql { Row }
import server/auth
import server/http { MaybeStaff, Staff }
import server/tables

// ## Callers
// Inspectors are the library's staff, so a handler that takes a Staff is only for them.

// In order of rank, since the library knows a role by its number.
pub type Role = broker | inspector
pub Role is Json
pub Role is Row

// The first migration adds this account, which is an inspector's.
const admin_id: Str = "1"

data TokenOwner is Row { id: Int, role: Role }

// The admin's token is a setting. Every other is stored, as its hash.
pub fn sign_in(request: http.SignInRequest, admin_token: keys.Key) -> auth.SignIn<Text> {
  proof = auth.verify_key("ADMIN_TOKEN", request.bearer(), admin_token) catch e {
    return auth.key_unavailable(e)
  }

  if proof is not none {
    return auth.by_proof_lookup(proof, _ => :found(copy admin_id, Int(Role.inspector)))
  }

  auth.by_hash(request.bearer(), hash => {
    owner = Accounts.whole().find_by_token<TokenOwner>("token_hash", hash) else return :unknown
    :found("{owner.id}", Int(owner.role))
  })
}

fn account_id(user: MaybeStaff<Text>) -> Int {
  user.caller.id.to_int() else panic("sign_in names each caller by its account's number")
}

// ## Tables

pub type Accounts {}

Accounts is tables.OfMember {
  name = "account"
  member_column = "id"
}

pub fn accounts(inspector: Staff<Text>) -> sql.Writable<Accounts, sql.Everyone> {
  Accounts.whole().for_staff(inspector)
}

pub type Meetings {}
Meetings is tables.Shared { name = "meeting" }

pub type Resolutions {}
Resolutions is tables.Shared { name = "resolution" }

// The register, which has a row for each broker in each meeting.
pub type Holdings {}

Holdings is tables.Shared {
  name = "holding"
  fixed = ["meeting_id", "broker_id"]
}

pub fn all_meetings(_: Staff<Text>) -> sql.Writable<Meetings, sql.Everyone> { Meetings.rows() }

pub fn all_resolutions(_: Staff<Text>) -> sql.Writable<Resolutions, sql.Everyone> {
  Resolutions.rows()
}

pub fn all_holdings(_: Staff<Text>) -> sql.Writable<Holdings, sql.Everyone> { Holdings.rows() }

// A broker sees only the meetings whose register it's on.
pub fn visible_meetings(user: MaybeStaff<Text>) -> sql.Rows<Meetings> {
  if user.staff is not none { return Meetings.rows().read_only() }
  own = Holdings.rows().where("broker_id = {account_id(user)}")
  Meetings.rows().where("id in (select holding.meeting_id from {own})").read_only()
}

pub fn visible_resolutions(user: MaybeStaff<Text>) -> sql.Rows<Resolutions> {
  meetings = visible_meetings(user)
  Resolutions.rows().where("meeting_id in (select meeting.id from {meetings})").read_only()
}
