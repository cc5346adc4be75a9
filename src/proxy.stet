// What a broker's proxies say, and which of their lines still stand.
part proofs/proxy

import ./votes { Shares, Votes }

// What one form says about one resolution. A correction replaces just the form with that number.
pub type Instruction =
  | add(Votes)
  | replace(Votes)
  | correct(form: Int, votes: Votes)
  | pass(Transfer)

// Voting rights that a legal proxy passes to an attendee, and how the attendee has voted them.
pub data Transfer { shares: Shares, ballot: Votes = Votes {} }

pub fn Instruction.record_ballot(edit self, ballot: Votes) {
  :pass(transfer) = self else panic("only a legal proxy has a ballot")
  self = :pass(Transfer { ..transfer, ballot })
}

// `lines` has an instruction for each resolution that the form names, by the resolution's number.
// `struck` has how many shares the rulings in force have taken from each line that has any.
pub data Proxy {
  number: Int,
  lines: Map<Int, Instruction>,
  struck: Map<Int, Shares> = Map(),
  is_withdrawn: Bool = false,
}

// One line of the proxy that has this number. Its instruction is what's left without the shares
// that are struck.
pub data Entry { proxy: Int, instruction: Instruction, struck: Shares = 0 }

// Returns how much of the entitlement this needs. Passed shares are taken even if nobody votes
// them.
pub fn Entry.shares(self) -> Shares {
  match @instruction {
    :add(marked) | :replace(marked) | :correct(_, marked) => marked.total()
    :pass(transfer) => transfer.shares
  }
}

pub fn Entry.marked(self) -> Votes {
  match @instruction {
    :add(marked) | :replace(marked) | :correct(_, marked) => marked
    :pass(transfer) => transfer.ballot
  }
}

// Returns what would be counted if the entitlement had room for the whole line. That's less than
// was marked only if a ruling has cut a legal proxy to less than its ballot.
pub spec fn Entry.in_full(self) -> Votes { @marked().cut_to(@shares()) }

// Returns the number of the form that this line is a version of.
pub fn Entry.original(self) -> Int {
  if @instruction is :correct(form, _) { form } else { @proxy }
}

fn Entry.is_pass(self) -> Bool { @instruction is :pass(_) }
fn Entry.is_replacement(self) -> Bool { @instruction is :replace(_) }

pub fn Proxy.entry_on(self, resolution: Int) -> Entry? {
  claim (result is not none) == (@lines.has(resolution) and not @is_withdrawn)
  claim if result is some(entry) {
    entry.proxy == @number
      and @lines.get(resolution) == some(entry.instruction)
      and entry.struck == (@struck.get(resolution) else 0)
  }

  if @is_withdrawn { return none }
  instruction = try @lines.get(resolution)
  Entry { proxy: @number, instruction, struck: @struck.get(resolution) else 0 }
}

// Returns the lines that stand on a resolution, in the order in which they draw on the entitlement.
// `proxies` are one broker's, in the order received.
pub fn standing_on(proxies: [Proxy], resolution: Int) -> List<Entry> {
  claim result == standing_in(proxies, resolution)

  // It has each line that stands, and no other. So one that's replaced or withdrawn is gone.
  claim every at in 0..proxies.size {
    if stands(proxies, at, resolution) and proxies[at].entry_on(resolution) is some(entry) {
      result.has(entry)
    }
  }

  claim every entry in result {
    any at in 0..proxies.size {
      stands(proxies, at, resolution) and proxies[at].entry_on(resolution) == some(entry)
    }
  }

  // No line stands twice.
  claim every number: Int {
    result.count(entry => entry.proxy == number) <= proxies.count(each => each.number == number)
  }

  // Legal proxies come first, since a broker can't vote shares whose rights it has passed on.
  claim if is_numbered_in_order(proxies) {
    every later in 0..result.size {
      every earlier in 0..later { draws_before(result[earlier], result[later]) }
    }
  }

  entries = proxies.filter_map(proxy => proxy.entry_on(resolution))
  start = entries.find_last_where(entry => entry.is_replacement()) else 0
  proof in_two_parts(proxies, resolution)
  proof none_stands_twice(proxies, resolution)
  proof passed_stand(proxies, resolution)
  proof voted_stand(proxies, resolution)
  own = entries[start..].filter(entry => not entry.is_pass())
  entries.filter(entry => entry.is_pass()) + without_corrected(own)
}

// Leaves out each line whose place a later correction has taken.
fn without_corrected(own: [Entry]) -> List<Entry> {
  claim result == uncorrected(own)

  var corrected = Set<Int>(), kept = List<Entry>()
  for at, entry in reverse own {
    invariant uncorrected(own) == apart_from(uncorrected(own[..at]), corrected) + kept.reversed()

    spec was = corrected
    if not corrected.has(entry.original()) { kept.push(entry) }
    if entry.instruction is :correct(form, _) { corrected.add(form) }
    proof one_line_back(own[..at], entry, was, corrected)
  }

  kept.reversed()
}

// Returns true if the form with this number may be corrected on the resolutions that are `named`.
// It may stand wiped on just some resolutions, and can still be corrected on the rest.
pub fn is_replaceable(proxies: [Proxy], number: Int, named: [Int]) -> Bool {
  claim if is_numbered_in_order(proxies) {
    result == any at in 0..proxies.size {
      proxies[at].number == number and may_be_corrected(proxies, at, named)
    }
  }

  form = proxies.first_where(each => each.number == number) else return false
  if form.is_withdrawn or form.lines.any((_, line) => line is not :add(_)) { return false }

  resolutions_of(proxies, number).any(resolution => not is_form_wiped(proxies, number, resolution))
    and not named.any(resolution => is_form_wiped(proxies, number, resolution))
}

// Returns true if this is the form, or a correction of it, and has a line on the resolution.
fn Proxy.is_version_on(self, form: Int, resolution: Int) -> Bool {
  @entry_on(resolution) is some(entry) and entry.original() == form
}

// Returns the resolutions that a form names, with those that its corrections do.
fn resolutions_of(proxies: [Proxy], form: Int) -> Set<Int> {
  claim every resolution: Int {
    result.has(resolution) == proxies.any(each => each.is_version_on(form, resolution))
  }

  var found = Set<Int>()
  for each in proxies {
    for resolution, _ in each.lines {
      if each.is_version_on(form, resolution) { found.add(resolution) }
    }
  }

  found
}

fn is_form_wiped(proxies: [Proxy], form: Int, resolution: Int) -> Bool {
  claim result == form_stands_wiped(proxies, form, resolution)

  first = proxies.find_where(each => each.is_version_on(form, resolution)) else return false
  proxies[first + 1..].any(
    each => each.entry_on(resolution) is some(entry) and entry.is_replacement()
  )
}

// ## What "standing" means

// A line stands unless its proxy is withdrawn, or it's the broker's own vote and has been replaced.
pub spec fn stands(proxies: [Proxy], at: Int, resolution: Int) -> Bool {
  0 <= at < proxies.size
    and not proxies[at].is_withdrawn
    and proxies[at].lines.get(resolution) is some(instruction)
    and (instruction is :pass(_) or not is_replaced_on(proxies, at, resolution))
}

spec fn is_replaced_on(proxies: [Proxy], at: Int, resolution: Int) -> Bool {
  any later in 0..proxies.size {
    0 <= at < later
      and not proxies[later].is_withdrawn
      and proxies[later].lines.get(resolution) is some(instruction)
      and takes_place_of(instruction, proxies[at], resolution)
  }
}

// A correction takes the place of the form that it names, and of that form's earlier corrections.
spec fn takes_place_of(later: Instruction, earlier: Proxy, resolution: Int) -> Bool {
  match later {
    :replace(_) => true
    :correct(form, _) => if earlier.lines.get(resolution) is some(:correct(other, _)) {
      other == form
    } else {
      earlier.number == form
    }
    :add(_) | :pass(_) => false
  }
}

// A plain replacement in force came after the line that the proxy at `at` has on this resolution.
pub spec fn is_line_wiped(proxies: [Proxy], at: Int, resolution: Int) -> Bool {
  any later in 0..proxies.size {
    later > at
      and not proxies[later].is_withdrawn
      and proxies[later].lines.get(resolution) is some(:replace(_))
  }
}

// Whether this line is the form's own, or that of one of its corrections that aren't withdrawn.
spec fn belongs_to(each: Proxy, resolution: Int, form: Int) -> Bool {
  not each.is_withdrawn
    and each.lines.get(resolution) is some(line)
    and (if line is :correct(corrected, _) { corrected == form } else { each.number == form })
}

// A plain replacement in force came after any of those lines.
spec fn form_stands_wiped(proxies: [Proxy], form: Int, resolution: Int) -> Bool {
  any at in 0..proxies.size {
    belongs_to(proxies[at], resolution, form) and is_line_wiped(proxies, at, resolution)
  }
}

spec fn may_be_corrected(proxies: [Proxy], at: Int, named: [Int]) -> Bool {
  form = proxies.get(at) else return false
  not form.is_withdrawn
    and (every _, line in form.lines { line is :add(_) })
    and (any resolution: Int {
      proxies.any(each => belongs_to(each, resolution, form.number))
        and not form_stands_wiped(proxies, form.number, resolution)
    })
    and every resolution in named { not form_stands_wiped(proxies, form.number, resolution) }
}

pub spec fn is_numbered_in_order(proxies: [Proxy]) -> Bool {
  every later in 0..proxies.size {
    every earlier in 0..later { proxies[earlier].number < proxies[later].number }
  }
}

spec fn draws_before(first: Entry, second: Entry) -> Bool {
  if (first.instruction is :pass(_)) == (second.instruction is :pass(_)) {
    first.proxy < second.proxy
  } else {
    first.instruction is :pass(_)
  }
}

// The same lines, worked out a proxy at a time: the legal proxies', and then the broker's own.
pub spec fn standing_in(proxies: [Proxy], resolution: Int) -> [Entry] {
  passed_on(proxies, resolution) + voted_on(proxies, resolution)
}

pub spec fn passed_on(proxies: [Proxy], resolution: Int) -> [Entry] {
  last = proxies.last() else return []
  earlier = passed_on(proxies[..proxies.size - 1], resolution)
  entry = last.entry_on(resolution) else return earlier
  if entry.instruction is :pass(_) { earlier + [entry] } else { earlier }
}

pub spec fn voted_on(proxies: [Proxy], resolution: Int) -> [Entry] {
  last = proxies.last() else return []
  earlier = voted_on(proxies[..proxies.size - 1], resolution)
  entry = last.entry_on(resolution) else return earlier
  match entry.instruction {
    :add(_) => earlier + [entry]
    :replace(_) => [entry]
    :correct(form, _) => earlier.filter(each => each.original() != form) + [entry]
    :pass(_) => earlier
  }
}

// A proxy that's withdrawn, or that doesn't name a resolution, might as well never have been filed.
pub proof fn has_no_effect(all: [Proxy], at: Int, others: [Proxy], resolution: Int) {
  require 0 <= at < all.size and identical(others, all.without(at))
  require all[at].is_withdrawn or not all[at].lines.has(resolution)

  claim standing_on(all, resolution) == standing_on(others, resolution)

  prove all.filter_map(proxy => proxy.entry_on(resolution))
    == others.filter_map(proxy => proxy.entry_on(resolution))
}
