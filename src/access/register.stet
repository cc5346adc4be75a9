// The three ways to write a meeting's register. After the first, each records its own change.
part of access

pub data Entitlement is Json, Row { broker: Int, shares: Shares }
data HoldingRow is Row { meeting_id: Int, broker_id: Int, entitlement: Shares }

// The brokers that a meeting begins with aren't changes. The database only takes them without a
// record in the transaction that adds the meeting.
pub fn Inspector.start_register(self, edit tx: Tx, meeting_id: Int, entitlements: [Entitlement]) {
  rows = entitlements.map(each => {
    HoldingRow { meeting_id, broker_id: each.broker, entitlement: each.shares }
  })

  _ = tx.insert_all(Holdings.rows(), rows)
}

pub fn Inspector.add_entitlement(self, edit tx: Tx, meeting_id: Int, new: Entitlement) {
  (broker_id, shares) = (new.broker, new.shares)
  tx.insert(Holdings.rows(), HoldingRow { meeting_id, broker_id, entitlement: shares })
  record(edit tx, NewChange { meeting_id, broker_id, old_shares: 0, shares, changed_by: @id() })
}

pub fn Inspection.set_entitlement(self, edit tx: Tx, shares: Shares) {
  book = @locked.book
  record(edit tx, NewChange {
    meeting_id: book.meeting_id,
    broker_id: book.broker_id,
    old_shares: book.entitlement(edit tx),
    shares,
    changed_by: book.account_id,
  })

  tx.must_change("update {Holdings.rows()} set entitlement = {shares} where id = {book.id}")
}

// ## The record of changes

pub type RegisterChanges {}
RegisterChanges is tables.Shared { name = "register_change" }

pub fn register_changes(_: Staff<User>, meeting: Int) -> sql.Rows<RegisterChanges> {
  RegisterChanges.rows().where("meeting_id = {meeting}").read_only()
}

data NewChange is Row {
  meeting_id: Int,
  broker_id: Int,
  old_shares: Shares,
  shares: Shares,
  changed_by: Int,
}

// A meeting's records take turns, so their ids and times are in the order of their commits, and a
// reader who is paging misses none. The meeting's own lock won't do, as it comes before a book's.
fn record(edit tx: Tx, change: NewChange) {
  tx.execute("select pg_advisory_xact_lock(hashtextextended('register', {change.meeting_id}))")
  tx.insert(RegisterChanges.rows(), change)
}
