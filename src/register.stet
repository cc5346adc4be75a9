// The register says how many shares each broker may vote in a meeting. Inspectors keep it.
import error
import json { Json }
import sql { Row }
import server/db { Page, Tx }
import server/http { Created, Staff }
import server/row
import server/verbs { Verbs }
import ./access { Inspection, Inspector, Role, User }
import ./api { Paging }
import ./ledger { Statement }
import ./meetings
import ./votes { Shares }

pub fn add_routes(edit router: http.Router<User>) {
  router.query("GET /meetings/:meeting/brokers", list_entitlements)
  router.change("POST /meetings/:meeting/brokers", add_entitlement)
  router.change("PUT /meetings/:meeting/brokers/:broker/entitlement", correct_entitlement)
  router.query("GET /meetings/:meeting/register-changes", list_changes)
}

pub const max_brokers = 5_000

pub data Entitlement is Json, Row { broker: Int, shares: Shares }
data HoldingRow is Row { meeting_id: Int, broker_id: Int, entitlement: Shares }

// Adds brokers to the register of a meeting that the caller has just added, or has locked.
pub fn enter(inspector: Inspector, edit tx: Tx, meeting_id: Int, entitlements: [Entitlement]) {
  ids = entitlements.map(each => each.broker)
  error.check(Set.of(ids).size == ids.size, "a broker is listed twice", code: "repeated")
  brokers = row.required(tx.one<Int>("""
    select count(*) from {inspector.accounts()}
    where id = any({ids}) and role = {Role.broker}
    """))
  error.check(brokers == ids.size, "an account isn't a broker's", code: "unknown_broker")

  holdings = inspector.holdings()
  listed = tx.all<Int>("select broker_id from {holdings} where meeting_id = {meeting_id}")
  if Set.of(listed).has_any(Set.of(ids)) {
    fail error.conflict("that broker is already on the register", code: "duplicate")
  }

  if listed.size + ids.size > max_brokers {
    fail error.conflict("a meeting can have up to {max_brokers} brokers", code: "too_many")
  }

  rows = entitlements.map(each => {
    HoldingRow { meeting_id, broker_id: each.broker, entitlement: each.shares }
  })

  _ = tx.insert_all(holdings, rows)
}

fn list_entitlements(
  inspector: Staff<User>,
  edit tx: Tx,
  meeting: Int,
  paging: Paging,
) -> Page<Entitlement> {
  meetings.check_exists(inspector, edit tx, meeting)
  entitlements: sql.Rows<Entitlement> = """
    select broker_id as broker, entitlement as shares from {access.all_holdings(inspector)}
    where meeting_id = {meeting}
    """
  tx.page<Entitlement>(entitlements, "broker", paging.page())
}

fn add_entitlement(
  inspector: Inspector,
  edit tx: Tx,
  meeting: Int,
  new: Entitlement,
) -> Created<Entitlement> {
  _ = meetings.lock(inspector, edit tx, meeting)
  enter(inspector, edit tx, meeting, [new])
  inspector.record_addition(edit tx, meeting, new.broker, new.shares)
  Created(new)
}

data Correction is Json { shares: Shares }

fn correct_entitlement(inspection: Inspection, edit tx: Tx, correction: Correction) -> Statement {
  inspection.set_entitlement(edit tx, correction.shares)
  ledger.recount(inspection.locked, edit tx)
}

data Change is Row {
  id: Int = 0,
  broker_id: Int,
  old_shares: Shares,
  shares: Shares,
  changed_by: Int,
  changed_at: Moment,
}

Change is Json {
  skip id
  broker_id as "broker"
}

fn list_changes(inspector: Staff<User>, edit tx: Tx, meeting: Int, paging: Paging) -> Page<Change> {
  meetings.check_exists(inspector, edit tx, meeting)
  tx.page<Change>(access.register_changes(inspector, meeting), "id", paging.page())
}
