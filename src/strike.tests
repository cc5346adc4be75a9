import ./attendance { Presence }
import ./outcome { Basis, Outcome, Rule, Threshold }

const overvote: List<Entry> = [
  Entry { proxy: 3, instruction: :pass(Transfer { shares: 100 }) },
  Entry { proxy: 1, instruction: :add(Votes { in_favor: 600 }) },
  Entry { proxy: 2, instruction: :add(Votes { against: 500 }) },
]

fn refusal_of(number: Int, strike: Strike) -> Refusal? { strike.refusal(number, 1000, overvote) }

expect refusal_of(1, Strike { votes: Votes { in_favor: 200 } }) is none
expect refusal_of(3, Strike { passed: 100 }) is none
expect refusal_of(1, Strike { votes: Votes { in_favor: 201 } }) == :over_excess
expect refusal_of(1, Strike { votes: Votes { against: 1 } }) == :not_on_proxy
expect refusal_of(1, Strike { passed: 1 }) == :not_on_proxy
expect refusal_of(3, Strike { passed: 101 }) == :not_on_proxy
expect refusal_of(3, Strike { votes: Votes { in_favor: 1 } }) == :not_on_proxy
expect refusal_of(4, Strike { passed: 1 }) == :not_standing

type Few = Int where 0 <= it <= 4
data SmallLine { in_favor: Few, against: Few, abstain: Few, passed: Few? }
type SmallLines = List<SmallLine> where it.size <= 3

fn SmallLine.instruction(self) -> Instruction {
  marked = Votes { in_favor: @in_favor, against: @against, abstain: @abstain }
  :pass(Transfer { shares: @passed else return :add(marked), ballot: marked })
}

const single_shares = [
  Strike { votes: Votes { in_favor: 1 } },
  Strike { votes: Votes { against: 1 } },
  Strike { votes: Votes { abstain: 1 } },
  Strike { passed: 1 },
]

// Decides a meeting's only resolution.
fn decide(rule: Rule, positions: [count.Position], is_open: Bool) -> Outcome {
  register = positions.sum(each => Int(each.counted.total()) + each.unvoted)
  brokers = positions.map(each => Presence {}.including(each, is_open))
  outcome.count_vote(rule, register, positions, is_open)
    .decide(attendance.call_roll(:no_quorum, register, brokers))
}

// Tries every series of rulings on one broker's lines, beside another broker's fixed votes.
fn try_all_rulings(
  lines: SmallLines,
  entitlement: Few,
  other: SmallLine,
  rule: Rule,
  is_open: Bool,
) {
  others = count.Position {
    counted: Votes { in_favor: other.in_favor, against: other.against },
    held: 0,
    unvoted: 0,
  }

  start =
    List.filled_by(lines.size, at => Entry { proxy: at, instruction: lines[at].instruction() })
  before = decide(rule, [count.match_entitlement(entitlement, start).position, others], is_open)
  if not before.is_settled { return }

  var waiting: List<List<Entry>> = [start], seen = Set<Text>()
  while waiting.pop() is some(entries) {
    position = count.match_entitlement(entitlement, entries).position
    expect decide(rule, [position, others], is_open).is_passing == before.is_passing

    for at, entry in entries {
      for strike in single_shares {
        if strike.refusal(entry.proxy, entitlement, entries) is not none { continue }
        var next = copy entries
        next[at].instruction = strike.applied_to(entry.instruction) else panic("it wasn't refused")
        if not seen.has("{next}") {
          seen.add("{next}")
          waiting.push(next)
        }
      }
    }
  }
}

test "no rulings reverse a settled result" (
  lines: SmallLines,
  entitlement: Few,
  other: SmallLine,
  rule: Rule,
  is_open: Bool,
) {
  try_all_rulings(lines, entitlement, other, rule, is_open)
}

fn voting(in_favor: Few, against: Few) -> SmallLine {
  SmallLine { in_favor, against, abstain: 0, passed: none }
}

// Generated cases are seldom close enough for a displaced vote to matter.
test "no rulings reverse a settled result in a close vote" {
  (first, second, entitlement, other) = (each(0..=4), each(0..=4), each(0..=4), each(0..=4))
  basis = each(Basis.all)
  for threshold in Threshold.all {
    rule = Rule { threshold, basis }
    for_first = [voting(first, 0), voting(0, second)]
    try_all_rulings(for_first, entitlement, voting(other, 0), rule, is_open: true)
    against_first = [voting(0, first), voting(second, 0)]
    try_all_rulings(against_first, entitlement, voting(0, other), rule, is_open: true)
  }
}
