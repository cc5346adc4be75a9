// The register says how many shares each broker may vote in a meeting. Inspectors keep it.
// These are its routes and what they refuse. Its writes are in access/register.stet.
import error
import json { Json }
import sql { Row }
import server/db { Page, Tx }
import server/http { Created, Staff }
import server/row
import server/verbs { Verbs }
import ./access { Entitlement, Inspection, Inspector, Role, User }
import ./api { Paging }
import ./ledger { Statement }
import ./meetings
import ./votes { Shares }

pub fn add_routes(edit router: http.Router<User>) {
  router.query("GET /meetings/:meeting/brokers", list_entitlements)
  router.change("POST /meetings/:meeting/brokers", add_entitlement)
  router.change("PUT /meetings/:meeting/brokers/:broker/entitlement", change_entitlement)
  router.query("GET /meetings/:meeting/register-changes", list_changes)
}

pub const max_brokers = 5_000

// Refuses these unless each is a broker that's new to the meeting, and the register has room. The
// caller has to have just added the meeting, or locked it.
pub fn check_newcomers(
  inspector: Inspector,
  edit tx: Tx,
  meeting: Int,
  entitlements: [Entitlement],
) {
  ids = entitlements.map(each => each.broker)
  error.check(Set.of(ids).size == ids.size, "a broker is listed twice", code: "repeated")
  brokers = row.required(tx.one<Int>("""
    select count(*) from {inspector.accounts()}
    where id = any({ids}) and role = {Role.broker}
    """))
  error.check(brokers == ids.size, "an account isn't a broker's", code: "unknown_broker")

  listed = tx.all<Int>("select broker_id from {inspector.holdings()} where meeting_id = {meeting}")
  if Set.of(listed).has_any(Set.of(ids)) {
    fail error.conflict("that broker is already on the register", code: "duplicate")
  }

  if listed.size + ids.size > max_brokers {
    fail error.conflict("a meeting can have up to {max_brokers} brokers", code: "too_many")
  }
}

fn list_entitlements(
  inspector: Staff<User>,
  edit tx: Tx,
  meeting: Int,
  paging: Paging,
) -> Page<Entitlement> {
  meetings.check_exists(inspector, edit tx, meeting)
  entitlements: sql.Rows<Entitlement> = """
    select broker_id as broker, entitlement as shares from {access.all_holdings(inspector)}
    where meeting_id = {meeting}
    """
  tx.page<Entitlement>(entitlements, "broker", paging.page())
}

fn add_entitlement(
  inspector: Inspector,
  edit tx: Tx,
  meeting: Int,
  new: Entitlement,
) -> Created<Entitlement> {
  _ = meetings.lock(inspector, edit tx, meeting)
  check_newcomers(inspector, edit tx, meeting, [new])
  inspector.add_entitlement(edit tx, meeting, new)
  Created(new)
}

data NewShares is Json { shares: Shares }

fn change_entitlement(inspection: Inspection, edit tx: Tx, new: NewShares) -> Statement {
  inspection.set_entitlement(edit tx, new.shares)
  ledger.recount(inspection.locked, edit tx)
}

data Change is Row {
  id: Int = 0,
  broker_id: Int,
  old_shares: Shares,
  shares: Shares,
  changed_by: Int,
  changed_at: Moment,
}

Change is Json {
  skip id
  broker_id as "broker"
}

fn list_changes(inspector: Staff<User>, edit tx: Tx, meeting: Int, paging: Paging) -> Page<Change> {
  meetings.check_exists(inspector, edit tx, meeting)
  tx.page<Change>(access.register_changes(inspector, meeting), "id", paging.page())
}
