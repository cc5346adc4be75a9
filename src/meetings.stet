// Inspectors set up a meeting.
import json { Json }
import sql { Row }
import server/db { Tx }
import server/http { Created, Staff }
import server/row
import server/verbs { Verbs }
import ./access

pub fn add_routes(edit router: http.Router<Text>) { router.change("POST /meetings", add_meeting) }

type Title = Text where 1 <= it.char_count() <= 300

data NewMeeting is Json { name: Title }
data Added is Json, Row { id: Int }

fn add_meeting(inspector: Staff<Text>, edit tx: Tx, new: NewMeeting) -> Created<Added> {
  Created(
    row.required(
      tx.execute_one<Added>(
        "insert into {access.all_meetings(inspector)} (name) values ({new.name}) returning id"
      )
    )
  )
}
