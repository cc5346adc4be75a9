// A meeting, with its resolutions and its register of entitlements.
import error
import format { Flat }
import json { Json }
import sql { Row }
import server/db { Page, Tx }
import server/http { Created, MaybeStaff, Staff }
import server/row
import server/verbs { Verbs }
import ./access { Entitlement, Inspector, User }
import ./api { Added, Paging }
import ./attendance { Quorum }
import ./input { NoBody }
import ./outcome { Basis, Threshold }
import ./register { max_brokers }

pub fn add_routes(edit router: http.Router<User>) {
  router.with(http.Options { max_body: 1 << 20 }, group => {
    group.change("POST /meetings", add_meeting)
  })

  router.read("GET /meetings", list_meetings)
  router.query("GET /meetings/:meeting", show_meeting)
  router.change("POST /meetings/:meeting/close", close_polls)
}

pub const max_resolutions = 100

type Title = Text where 1 <= it.char_count() <= 300

data NewResolution is Json { title: Title, threshold: Threshold = :majority, basis: Basis = :cast }

type Agenda = List<NewResolution> where 1 <= it.size <= max_resolutions
type Register = List<Entitlement> where 1 <= it.size <= max_brokers

// The register comes with the meeting, or a result could look settled while it was half loaded.
data NewMeeting is Json {
  name: Title,
  quorum: Quorum = :no_quorum,
  resolutions: Agenda,
  entitlements: Register,
}

pub data Resolution is Json, Row { number: Int, title: Text, threshold: Threshold, basis: Basis }
data ResolutionRow is Row { meeting_id: Int, resolution: Resolution }

fn add_meeting(inspector: Inspector, edit tx: Tx, new: NewMeeting) -> Created<Added> {
  meeting_id = row.required(
    tx.execute_one<Int>(
      "insert into {inspector.meetings()} (name, quorum) values ({new.name}, {new.quorum}) returning id"
    )
  )

  _ = tx.insert_all(
    inspector.resolutions(),
    List.filled_by(new.resolutions.size, at => {
      NewResolution { title, threshold, basis } = new.resolutions[at]
      resolution = Resolution { number: at + 1, title, threshold, basis }
      ResolutionRow { meeting_id, resolution }
    }),
  )

  register.check_newcomers(inspector, edit tx, meeting_id, new.entitlements)
  inspector.start_register(edit tx, meeting_id, new.entitlements)
  Created(Added { id: meeting_id })
}

pub data Meeting is Row { id: Int, name: Text, closed_at: Moment?, quorum: Quorum = :no_quorum }
pub Meeting is Json { skip quorum }  // It's shown with the resolutions, and not in the list.

pub fn find(inspector: Staff<User>, edit tx: Tx, id: Int) -> Meeting {
  error.found(tx.find<Meeting>(access.all_meetings(inspector), id))
}

// A list of an unknown meeting's rows would just be empty. This makes it a 404.
pub fn check_exists(inspector: Staff<User>, edit tx: Tx, id: Int) {
  _ = find(inspector, edit tx, id)
}

// Resolutions are numbered from 1 up to this. Only an unknown meeting has none, and that's a 404.
pub fn last_resolution(inspector: Staff<User>, edit tx: Tx, id: Int) -> Int {
  error.found(tx.one<Int>("""
    select number from {access.all_resolutions(inspector)} where meeting_id = {id}
    order by number desc limit 1
    """))
}

// Whatever also locks a book has to lock its meeting first.
pub fn lock(inspector: Inspector, edit tx: Tx, id: Int) -> Meeting {
  error.found(tx.find_for_update<Meeting>(inspector.meetings(), id))
}

fn list_meetings(user: MaybeStaff<User>, paging: Paging) -> Page<Meeting> {
  db.page<Meeting>(access.visible_meetings(user), "id", paging.page())
}

data MeetingView is Json { meeting: Flat<Meeting>, quorum: Quorum, resolutions: List<Resolution> }

fn show_meeting(user: MaybeStaff<User>, edit tx: Tx, meeting: Int) -> MeetingView {
  found = error.found(tx.find<Meeting>(access.visible_meetings(user), meeting))
  resolutions = tx.all<Resolution>(
    "select * from {access.visible_resolutions(user)} where meeting_id = {meeting} order by number"
  )

  MeetingView { meeting: Flat(found), quorum: found.quorum, resolutions }
}

// Locking every book waits for the forms that are being filed, so none is saved after this replies.
fn close_polls(inspector: Inspector, edit tx: Tx, meeting: Int, _: NoBody) {
  if lock(inspector, edit tx, meeting).closed_at is not none { return }
  inspector.lock_books(edit tx, meeting)
  tx.must_change(
    "update {inspector.meetings()} set closed_at = clock_timestamp() where id = {meeting}"
  )
}
