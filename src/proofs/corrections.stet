// Proves that a correction does no harm to the rest of its book. Nothing here runs.
import ../count { Allotment, Count }
import ../ledger { Ledger }
import ../proxy { Entry, Proxy, standing_in }
import ../votes

// Filing a correction takes no vote from an attendee, or from any line but those of the form that
// it corrects. On a resolution that it doesn't name, it takes none from those either.
pub proof fn takes_no_other_vote(
  before: Ledger,
  correction: Proxy,
  form: Int,
  after: Ledger,
  resolution: Int,
  first: Count,
  last: Count,
) {
  require every _, line in correction.lines { line is :correct(named, _) and named == form }
  require after.entitlement == before.entitlement
    and identical(after.proxies, before.proxies + [correction])
  require first == before.count_on(resolution) and last == after.count_on(resolution)

  spec standing = standing_in(before.proxies, resolution)

  claim every at in 0..standing.size {
    if not correction.lines.has(resolution) or is_spared(standing[at], form) {
      keeps_votes(first.allotments[at], last.allotments)
    }
  }

  if correction.entry_on(resolution) is some(added) {
    spared_lines_stand(before.proxies, correction, form, resolution, added)
    prove every at in 0..standing.size {
      if is_spared(standing[at], form) { keeps_votes(first.allotments[at], last.allotments) }
    } by {
      spared_line_keeps_votes(
        before.entitlement,
        standing,
        form,
        added,
        at,
        first.allotments[at],
        last.allotments,
      )
    }
  }
}

// Once a correction is withdrawn, every line is counted as if it had never been filed, whatever was
// filed after it. That's so of any other proxy too.
pub proof fn withdrawal_leaves_no_trace(
  book: Ledger,
  at: Int,
  without: Ledger,
  resolution: Int,
  counted: Count,
  expected: Count,
) {
  require 0 <= at < book.proxies.size and book.proxies[at].is_withdrawn
  require without.entitlement == book.entitlement
    and identical(without.proxies, book.proxies.without(at))
  require counted == book.count_on(resolution) and expected == without.count_on(resolution)

  claim counted == expected

  proxy.has_no_effect(book.proxies, at, without.proxies, resolution)
}

// A correction never puts votes back. If its form, or a correction of that form that isn't
// withdrawn, has a line on a resolution that it names, then one of their lines still stands there.
pub proof fn puts_no_votes_back(
  proxies: [Proxy],
  form: Int,
  named: [Int],
  resolution: Int,
  at: Int,
) {
  require proxy.is_numbered_in_order(proxies)
  require proxy.is_replaceable(proxies, form, named) and named.has(resolution)
  require 0 <= at < proxies.size

  claim if proxies[at].entry_on(resolution) is some(earlier) and earlier.original() == form {
    any entry in standing_in(proxies, resolution) { entry.original() == form }
  }

  some_version_stands(proxies, at, resolution)
}

// Only a plain replacement leaves a form with no line that stands.
proof fn some_version_stands(proxies: [Proxy], at: Int, resolution: Int) {
  require 0 <= at < proxies.size

  claim if proxies[at].entry_on(resolution) is some(earlier)
      and earlier.instruction is not :pass(_)
      and not proxy.is_line_wiped(proxies, at, resolution) {
    any entry in proxy.voted_on(proxies, resolution) { entry.original() == earlier.original() }
  }

  if at < proxies.size - 1 {
    some_version_stands(proxies[..proxies.size - 1], at, resolution)
  }
}

spec fn is_spared(entry: Entry, form: Int) -> Bool {
  entry.instruction is :pass(_) or entry.original() != form
}

spec fn keeps_votes(was: Allotment, now: [Allotment]) -> Bool {
  any line in now {
    line.proxy == was.proxy and was.counted.is_within(line.counted)
  }
}

spec fn spared(standing: [Entry], form: Int) -> [Entry] {
  standing.filter(entry => is_spared(entry, form))
}

proof fn spared_lines_stand(
  proxies: [Proxy],
  correction: Proxy,
  form: Int,
  resolution: Int,
  added: Entry,
) {
  require correction.entry_on(resolution) == some(added)
  require added.instruction is :correct(named, _) and named == form

  claim standing_in(proxies + [correction], resolution)
    == spared(standing_in(proxies, resolution), form) + [added]

  proxy.voted_stand(proxies, resolution)
  filter_all(proxy.passed_on(proxies, resolution), entry => is_spared(entry, form))
}

// It moves up the queue, if it moves at all, and so has at least as much room as before.
proof fn spared_line_keeps_votes(
  entitlement: Int,
  standing: [Entry],
  form: Int,
  added: Entry,
  at: Int,
  was: Allotment,
  now: [Allotment],
) {
  require count.is_allotted(was, entitlement, standing, at)
  require now.size == spared(standing, form).size + 1
  require every place in 0..now.size {
    count.is_allotted(now[place], entitlement, spared(standing, form) + [added], place)
  }

  claim if is_spared(standing[at], form) { keeps_votes(was, now) }

  if is_spared(standing[at], form) {
    entry = standing[at]
    ahead = spared(standing[..at], form)
    moves_up(standing, form, at)
    prove (spared(standing, form) + [added])[..ahead.size] == ahead
    line = now[ahead.size]
    votes.less_room_gains_nothing(
      entry.marked(),
      entry.shares() - was.held,
      entry.shares() - line.held,
    )
  }
}

proof fn moves_up(standing: [Entry], form: Int, at: Int) {
  require 0 <= at < standing.size and is_spared(standing[at], form)

  spec ahead = spared(standing[..at], form)

  claim spared(standing, form) == ahead + [standing[at]] + spared(standing[at + 1..], form)
  claim ahead.sum(entry => entry.shares()) <= standing[..at].sum(entry => entry.shares())
}
