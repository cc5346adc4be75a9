// The inspectors' lists of a meeting's overvotes, overstruck shares and attendance.
import json { Json }
import sql { Row }
import server/db { Page, PageRequest, Tx }
import server/http { Staff }
import server/verbs { Verbs }
import ./access { User }
import ./api { Paging }
import ./meetings
import ./votes { Shares }

pub fn add_routes(edit router: http.Router<User>) {
  router.query("GET /meetings/:meeting/overvotes", list_overvotes)
  router.query("GET /meetings/:meeting/overstruck", list_overstruck)
  router.query("GET /meetings/:meeting/attendance", list_attendance)
}

// ## Overvotes and overstruck shares
// Each list has the saved counts in which one figure is above zero, by broker and then resolution.

type Figure = held | overstruck

fn Figure.is_above_zero(self) -> sql.Fragment<Figure> {
  match self {
    :held => "held > 0"
    :overstruck => "overstruck > 0"
  }
}

// An item has just its own list's figure.
data Item is Json, Row {
  broker: Int,
  resolution: Int,
  entitlement: Shares,
  held: Int?,
  overstruck: Shares?,
}

fn list_overvotes(inspector: Staff<User>, edit tx: Tx, meeting: Int, paging: Paging) -> Page<Item> {
  page_of(:held, inspector, edit tx, meeting, paging.page())
}

fn list_overstruck(
  inspector: Staff<User>,
  edit tx: Tx,
  meeting: Int,
  paging: Paging,
) -> Page<Item> {
  page_of(:overstruck, inspector, edit tx, meeting, paging.page())
}

data Place is Row { broker: Int, resolution: Int }

// No index is by broker and then resolution. Given the whole list, Postgres would read every count
// before the page, or sort all of those after it. So it's given only a window on the list:
// 1. The window starts at the first broker whose last resolution is past `after`, so every item
//    before it has been listed. Only the library can read `after`, so it finds that broker, by
//    paging through the brokers' last places.
// 2. Just that broker can have items in the window that have been listed, and not on its last
//    resolution. The window has room for those, the page, and one more to show that there's a next.
// 3. `with ties` takes the window's last broker whole, so no item inside the window is missing.
fn page_of(
  figure: Figure,
  inspector: Staff<User>,
  edit tx: Tx,
  meeting: Int,
  page: PageRequest,
) -> Page<Item> {
  last_resolution = meetings.last_resolution(inspector, edit tx, meeting)
  last_places: sql.Rows<Place> = """
    select broker_id as broker, {last_resolution}::bigint as resolution
    from {access.all_holdings(inspector)} where meeting_id = {meeting}
    """
  unfinished = tx.page<Place>(last_places, "broker, resolution", PageRequest { ..page, limit: 1 })
  first_broker = unfinished.items.first()?.broker

  most_listed = last_resolution - 1
  window_size = most_listed + page.limit + 1

  // The `offset` makes Postgres look the counts up a broker at a time, whatever its statistics say.
  window: sql.Rows<Item> = """
    select broker_id as broker, resolution, entitlement,
      case when {figure is :held} then held end as held,
      case when {figure is :overstruck} then overstruck end as overstruck
    from {access.all_holdings(inspector)}
    join lateral (
      select * from {access.all_positions(inspector)}
      where holding_id = holding.id and {figure.is_above_zero()} offset 0
    ) saved on true
    where meeting_id = {meeting} and broker_id >= {first_broker}
    order by broker_id fetch first ({window_size}) rows with ties
    """
  tx.page<Item>(window, "broker, resolution", page)
}

// ## Attendance

data Attending is Json, Row { broker: Int, entitlement: Shares, present: Shares }

fn list_attendance(
  inspector: Staff<User>,
  edit tx: Tx,
  meeting: Int,
  paging: Paging,
) -> Page<Attending> {
  meetings.check_exists(inspector, edit tx, meeting)
  brokers: sql.Rows<Attending> = """
    select broker_id as broker, entitlement, (
      select coalesce(max(in_favor + against + abstain), 0) from {access.all_positions(inspector)}
      where holding_id = holding.id
    ) as present
    from {access.all_holdings(inspector)} where meeting_id = {meeting}
    """
  tx.page<Attending>(brokers, "broker", paging.page())
}
