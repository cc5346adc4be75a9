// A meeting, with its resolutions and its register of entitlements.
import error
import json { Json }
import sql { Row }
import server/db { Page, Tx }
import server/http { Created, MaybeStaff, Staff }
import server/owned
import server/row
import server/verbs { Verbs }
import ./access { Role }
import ./outcome { Threshold }
import ./votes { Shares }

pub fn add_routes(edit router: http.Router<Text>) {
  router.with(http.Options { max_body: 1 << 20 }, group => {
    group.change("POST /meetings", add_meeting)
  })

  router.read("GET /meetings", list_meetings)
  router.query("GET /meetings/:meeting", show_meeting)
}

pub const max_resolutions = 100
const max_brokers = 5_000

// A list's `after` and `limit`, from the query string.
pub type Paging = owned.Wanted<100>

type Title = Text where 1 <= it.char_count() <= 300

data NewResolution is Json { title: Title, threshold: Threshold = :majority }
data Entitlement is Json { broker: Int, shares: Shares }

type Agenda = List<NewResolution> where 1 <= it.size <= max_resolutions
type Register = List<Entitlement> where 1 <= it.size <= max_brokers

// The register comes with the meeting, or a result could look settled while it was half loaded.
data NewMeeting is Json { name: Title, resolutions: Agenda, entitlements: Register }

data Added is Json { id: Int }
pub data Resolution is Json, Row { number: Int, title: Text, threshold: Threshold }
data ResolutionRow is Row { meeting_id: Int, resolution: Resolution }
data HoldingRow is Row { meeting_id: Int, broker_id: Int, entitlement: Shares }

fn add_meeting(inspector: Staff<Text>, edit tx: Tx, new: NewMeeting) -> Created<Added> {
  brokers = new.entitlements.map(each => each.broker)
  error.check(Set.of(brokers).size == brokers.size, "a broker is listed twice", code: "repeated")
  error.check(
    are_brokers(inspector, edit tx, brokers),
    "an entitlement is for an account that isn't a broker's",
    code: "unknown_broker",
  )

  meeting_id = row.required(
    tx.execute_one<Int>(
      "insert into {access.all_meetings(inspector)} (name) values ({new.name}) returning id"
    )
  )

  _ = tx.insert_all(
    access.all_resolutions(inspector),
    List.filled_by(new.resolutions.size, at => {
      NewResolution { title, threshold } = new.resolutions[at]
      ResolutionRow { meeting_id, resolution: Resolution { number: at + 1, title, threshold } }
    }),
  )

  _ = tx.insert_all(
    access.all_holdings(inspector),
    new.entitlements.map(each => {
      HoldingRow { meeting_id, broker_id: each.broker, entitlement: each.shares }
    }),
  )

  Created(Added { id: meeting_id })
}

fn are_brokers(inspector: Staff<Text>, edit tx: Tx, ids: [Int]) -> Bool {
  found = row.required(tx.one<Int>("""
    select count(*) from {access.accounts(inspector)}
    where id = any({ids}) and role = {Role.broker}
    """))
  found == ids.size
}

pub data Meeting is Json, Row { id: Int, name: Text }

pub fn find(inspector: Staff<Text>, edit tx: Tx, id: Int) -> Meeting {
  error.found(tx.find<Meeting>(access.all_meetings(inspector), id))
}

fn list_meetings(user: MaybeStaff<Text>, paging: Paging) -> Page<Meeting> {
  db.page<Meeting>(access.visible_meetings(user), "id", paging.page())
}

data MeetingView is Json { id: Int, name: Text, resolutions: List<Resolution> }

fn show_meeting(user: MaybeStaff<Text>, edit tx: Tx, meeting: Int) -> MeetingView {
  Meeting { id, name } = error.found(tx.find<Meeting>(access.visible_meetings(user), meeting))
  resolutions = tx.all<Resolution>(
    "select * from {access.visible_resolutions(user)} where meeting_id = {id} order by number"
  )

  MeetingView { id, name, resolutions }
}
