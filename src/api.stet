// What the routes of several modules take or give.
import json { Json }
import server/owned

// A list's `after` and `limit`, from the query string.
pub type Paging = owned.Wanted<100>

// The reply to a new account or meeting.
pub data Added is Json { id: Int }
