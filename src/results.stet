// A meeting's attendance and the result of each resolution, worked out from the saved counts.
import error
import format { Flat }
import json { Json }
import server/db { Tx }
import server/http { Staff }
import server/slots
import server/verbs { Verbs }
import ./access { User }
import ./attendance { Attendance, Presence }
import ./count { Position }
import ./meetings { Resolution }
import ./outcome { Outcome, Rule, Vote }
import ./votes { Shares }

pub fn add_routes(edit router: http.Router<User>) {
  // With a time limit of its own, a request's CPU limit is only for the work between two waits.
  router.with(http.Options { time_limit: results_time }, group => {
    group.read("GET /meetings/:meeting/results", show_results)
  })
}

data ResolutionResult is Json { resolution: Flat<Resolution>, outcome: Flat<Outcome> }
data Results is Json { is_open: Bool, attendance: Attendance, resolutions: List<ResolutionResult> }

// As long as the library lets a transaction last.
const results_time = 30m

const results_at_once = 4

// The largest results keep a connection for seconds. So a meeting's requests wait their turn
// without one, and leave the rest for filing and signing in.
fn show_results(inspector: Staff<User>, meeting: Int) -> Results {
  slots.run_when_free("results {meeting}", () => results_at_once, results_time, () => {
    db.snapshot(tx => work_out_results(inspector, edit tx, meeting))
  }) else fail error.new(503, code: "busy")
}

fn work_out_results(inspector: Staff<User>, edit tx: Tx, meeting: Int) -> Results {
  found = meetings.find(inspector, edit tx, meeting)
  is_open = found.closed_at is none
  agenda = tx.all<Resolution>(
    "select * from {access.all_resolutions(inspector)} where meeting_id = {meeting} order by number"
  )

  entitlements = tx.all<Shares>(
    "select entitlement from {access.all_holdings(inspector)} where meeting_id = {meeting}"
  )
  register = entitlements.sum(shares => Int(shares))

  // Only one resolution's counts are kept at a time, since a meeting may have half a million.
  var counted = List<Vote>(), brokers = List.filled(entitlements.size, Presence {})
  for resolution in agenda {
    positions = positions_on(inspector, edit tx, meeting, resolution.number)
    rule = Rule { threshold: resolution.threshold, basis: resolution.basis }
    counted.push(outcome.count_vote(rule, register, positions, is_open))
    for at, position in positions { brokers[at] = brokers[at].including(position, is_open) }
  }

  roll = attendance.call_roll(found.quorum, register, brokers)
  resolutions = List.filled_by(agenda.size, at => {
    ResolutionResult { resolution: Flat(agenda[at]), outcome: Flat(counted[at].decide(roll)) }
  })

  Results { is_open, attendance: roll, resolutions }
}

// Returns a position for every broker, in the same order for each resolution. One that has filed
// nothing has all of its shares unvoted.
fn positions_on(
  inspector: Staff<User>,
  edit tx: Tx,
  meeting: Int,
  resolution: Int,
) -> List<Position> {
  // The `limit` makes Postgres look each count up by its key. Given a plain join, it prefers to
  // scan every meeting's counts, and would do so again for each resolution.
  tx.all<Position>("""
    select coalesce(in_favor, 0) as in_favor, coalesce(against, 0) as against,
      coalesce(abstain, 0) as abstain, coalesce(held, 0) as held,
      coalesce(unvoted, entitlement) as unvoted, coalesce(overstruck, 0) as overstruck
    from {access.all_holdings(inspector)}
    left join lateral (
      select * from {access.all_positions(inspector)}
      where holding_id = holding.id and resolution = {resolution} limit 1
    ) saved on true
    where meeting_id = {meeting} order by holding.id
    """)
}
