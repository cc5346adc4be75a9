// Proxy forms, as they're sent and stored.
import error
import format { Flat }
import json { Json }
import sql { Row }
import ./meetings { max_resolutions }
import ./proxy { Instruction, Transfer }
import ./votes { Shares, Votes }

pub type Kind = additional | replacement | legal
pub Kind is Json
pub Kind is Row

type Label = Text where 1 <= it.char_count() <= 100

pub data VoteLine is Json { resolution: Int, votes: Flat<Votes> }
pub type VoteLines = List<VoteLine> where 1 <= it.size <= max_resolutions

pub data PassLine is Json { resolution: Int, shares: Shares }
type PassLines = List<PassLine> where 1 <= it.size <= max_resolutions

// `reference` is the broker's own name for the form, which keeps it from being filed twice.
pub data AdditionalForm { reference: Label, lines: VoteLines }
pub data LegalForm { reference: Label, attendee: Label, lines: PassLines }

// With `replaces`, it's a correction of that form alone. A null would wipe them all, so it's
// refused.
pub data ReplacementForm { reference: Label, replaces: Int?, lines: VoteLines }
pub ReplacementForm is Json { null_is_none = false }

pub type SentForm = additional(AdditionalForm) | replacement(ReplacementForm) | legal(LegalForm)
pub SentForm is Json { tag = :member("kind") }

// A line of a legal proxy has no votes, and a line of any other passes no shares.
pub data Line is Row { resolution: Int, votes: Votes = Votes {}, passed: Shares = 0 }

pub data Form {
  kind: Kind,
  reference: Text,
  attendee: Text? = none,
  replaces: Int? = none,
  lines: List<Line>,
}

pub fn SentForm.to_form(self) -> Form {
  match self {
    :additional(sent) => Form {
      kind: :additional,
      reference: sent.reference,
      lines: to_lines(sent.lines),
    }
    :replacement(sent) => Form {
      kind: :replacement,
      reference: sent.reference,
      replaces: sent.replaces,
      lines: to_lines(sent.lines),
    }
    :legal(sent) => Form {
      kind: :legal,
      reference: sent.reference,
      attendee: sent.attendee,
      lines: sent.lines.map(line => Line { resolution: line.resolution, passed: line.shares }),
    }
  }
}

fn to_lines(sent: [VoteLine]) -> List<Line> {
  sent.map(line => Line { resolution: line.resolution, votes: line.votes.value })
}

pub fn Line.instruction(self, kind: Kind, replaces: Int?) -> Instruction {
  match kind {
    :additional => :add(@votes)
    :replacement => if replaces is some(form) { :correct(form, @votes) } else { :replace(@votes) }
    :legal => :pass(Transfer { shares: @passed })
  }
}

// A line is shown with just the fields that its kind of form has.
pub data LineView {
  resolution: Int,
  in_favor: Shares? = none,
  against: Shares? = none,
  abstain: Shares? = none,
  shares: Shares? = none,
}

pub LineView is Json { in_favor as "for" }

pub fn Line.view(self, kind: Kind) -> LineView {
  if kind is :legal { return LineView { resolution: @resolution, shares: @passed } }
  Votes { in_favor, against, abstain } = @votes
  LineView { resolution: @resolution, in_favor, against, abstain }
}

// Refuses a form unless each line is for a different resolution, from 1 to `last`.
pub fn check_resolutions(named: [Int], last: Int) {
  error.check(Set.of(named).size == named.size, "a resolution is named twice", code: "repeated")
  error.check(
    named.all(resolution => 1 <= resolution <= last),
    "this meeting's resolutions are 1 to {last}",
    code: "unknown_resolution",
  )
}
