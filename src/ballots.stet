// An inspector enters the ballot that an attendee casts under a legal proxy.
import error
import json { Json }
import sql { Row }
import server/db { Tx }
import server/http
import server/verbs { Verbs }
import ./access { Inspection, User }
import ./forms { VoteLine, VoteLines }
import ./ledger { Ballot, Statement }
import ./proxy { Proxy }

pub fn add_routes(edit router: http.Router<User>) {
  router.change("POST /meetings/:meeting/brokers/:broker/proxies/:number/ballot", enter_ballot)
}

data NewBallot is Json { lines: VoteLines }
data BallotRow is Row { holding_id: Int, ballot: Ballot, entered_by: Int }

// A later ballot replaces an earlier one on the resolutions that it names.
fn enter_ballot(inspection: Inspection, edit tx: Tx, number: Int, new: NewBallot) -> Statement {
  locked = inspection.locked
  book = locked.book
  locked.check_open()
  forms.check_resolutions(new.lines.map(line => line.resolution), book.resolution_count(edit tx))

  legal_proxy = error.found(ledger.load(book, edit tx).find(number))
  for line in new.lines { check_authority(legal_proxy, line) }

  rows = new.lines.map(line => BallotRow {
    holding_id: book.id,
    ballot: Ballot { proxy: number, resolution: line.resolution, votes: line.votes.value },
    entered_by: book.account_id,
  })

  _ = tx.insert_all(inspection.ballots(), rows, on_conflict: """
    (holding_id, proxy, resolution) do update set
      in_favor = excluded.in_favor, against = excluded.against, abstain = excluded.abstain,
      entered_by = excluded.entered_by, entered_at = excluded.entered_at
    """)
  ledger.recount(locked, edit tx)
}

// The attendee is in the room, so a ballot for too many shares is handed back instead of held.
fn check_authority(legal_proxy: Proxy, line: VoteLine) {
  claim succeeds
    == (not legal_proxy.is_withdrawn
      and legal_proxy.lines.get(line.resolution) is some(:pass(passed))
      and line.votes.value.total() <= passed.shares)

  if legal_proxy.is_withdrawn {
    fail error.conflict("that proxy is withdrawn", code: "withdrawn")
  }

  some(:pass(transfer)) = legal_proxy.lines.get(line.resolution) else fail error.conflict(
    "that proxy passes no rights on resolution {line.resolution}",
    code: "not_passed",
  )

  if line.votes.value.total() > transfer.shares {
    fail error.conflict(
      "that proxy passes only {transfer.shares} shares on resolution {line.resolution}",
      code: "over_proxy",
    )
  }
}
