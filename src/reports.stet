// The inspectors' lists of a meeting's overvotes, overstruck shares and attendance.
import json { Json }
import sql { Row }
import server/db { Page, PageRequest, Tx }
import server/http { Staff }
import server/verbs { Verbs }
import ./access { User }
import ./api { Paging }
import ./meetings { max_resolutions }
import ./votes { Shares }

pub fn add_routes(edit router: http.Router<User>) {
  router.query("GET /meetings/:meeting/overvotes", list_overvotes)
  router.query("GET /meetings/:meeting/overstruck", list_overstruck)
  router.query("GET /meetings/:meeting/attendance", list_attendance)
}

data Overvote is Json, Row { broker: Int, resolution: Int, entitlement: Shares, held: Int }

fn list_overvotes(
  inspector: Staff<User>,
  edit tx: Tx,
  meeting: Int,
  paging: Paging,
) -> Page<Overvote> {
  meetings.check_exists(inspector, edit tx, meeting)
  overvotes = counts_near(inspector, edit tx, meeting, paging.page(), "held > 0")
  tx.page<Overvote>(overvotes, "broker, resolution", paging.page())
}

data Overstruck is Json, Row {
  broker: Int,
  resolution: Int,
  entitlement: Shares,
  overstruck: Shares,
}

fn list_overstruck(
  inspector: Staff<User>,
  edit tx: Tx,
  meeting: Int,
  paging: Paging,
) -> Page<Overstruck> {
  meetings.check_exists(inspector, edit tx, meeting)
  overstruck = counts_near(inspector, edit tx, meeting, paging.page(), "overstruck > 0")
  tx.page<Overstruck>(overstruck, "broker, resolution", paging.page())
}

data Listed is Row {
  broker: Int,
  resolution: Int,
  entitlement: Shares,
  held: Int,
  overstruck: Shares,
}

// Returns the counts that meet the condition, for just the brokers that the page can reach. A page
// is by broker and then resolution. No index has both, so Postgres would otherwise read every count
// before the page, or sort all of those after it.
fn counts_near(
  inspector: Staff<User>,
  edit tx: Tx,
  meeting: Int,
  page: PageRequest,
  condition: sql.Fragment<Listed>,
) -> sql.Rows<Listed> {
  first = first_broker(inspector, edit tx, meeting, page)

  // The first broker's counts may all be before the page, and one after it shows that there's more.
  most = max_resolutions + page.limit + 1

  // The `offset` makes Postgres look the counts up a broker at a time, whatever its statistics say.
  """
    select broker_id as broker, resolution, entitlement, held, overstruck
    from {access.all_holdings(inspector)}
    join lateral (
      select * from {access.all_positions(inspector)}
      where holding_id = holding.id and {condition} offset 0
    ) saved on true
    where meeting_id = {meeting} and broker_id >= {first}
    order by broker_id fetch first ({most}) rows with ties
    """
}

data Place is Row { broker: Int, resolution: Int }

// Returns the broker that the last page ended on, or the meeting's first. Only the library can read
// `after`, so this pages a list in which each broker has one place, past all of its resolutions.
fn first_broker(inspector: Staff<User>, edit tx: Tx, meeting: Int, page: PageRequest) -> Int? {
  places: sql.Rows<Place> = """
    select broker_id as broker, {max_resolutions + 1}::bigint as resolution
    from {access.all_holdings(inspector)} where meeting_id = {meeting}
    """
  found = tx.page<Place>(places, "broker, resolution", PageRequest { ..page, limit: 1 })
  found.items.first()?.broker
}

data Attending is Json, Row { broker: Int, entitlement: Shares, present: Shares }

fn list_attendance(
  inspector: Staff<User>,
  edit tx: Tx,
  meeting: Int,
  paging: Paging,
) -> Page<Attending> {
  meetings.check_exists(inspector, edit tx, meeting)
  brokers: sql.Rows<Attending> = """
    select broker_id as broker, entitlement, (
      select coalesce(max(in_favor + against + abstain), 0) from {access.all_positions(inspector)}
      where holding_id = holding.id
    ) as present
    from {access.all_holdings(inspector)} where meeting_id = {meeting}
    """
  tx.page<Attending>(brokers, "broker", paging.page())
}
