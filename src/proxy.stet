// What a broker's proxies say, and which of their lines still stand.
import ./votes { Shares, Votes }

// What one form says about one resolution.
pub type Instruction = add(Votes) | replace(Votes) | pass(Transfer)

// Voting rights that a legal proxy passes to an attendee, and how the attendee has voted them.
pub data Transfer { shares: Shares, ballot: Votes = Votes {} }

pub fn Instruction.record_ballot(edit self, ballot: Votes) {
  :pass(transfer) = self else panic("only a legal proxy has a ballot")
  self = :pass(Transfer { ..transfer, ballot })
}

// `lines` has an instruction for each resolution that the form names, by the resolution's number.
pub data Proxy { number: Int, lines: Map<Int, Instruction>, is_withdrawn: Bool = false }

// One line of the proxy that has this number.
pub data Entry { proxy: Int, instruction: Instruction }

// Returns how much of the entitlement this needs. Passed shares are taken even if nobody votes
// them.
pub fn Entry.shares(self) -> Shares {
  match @instruction {
    :add(marked) | :replace(marked) => marked.total()
    :pass(transfer) => transfer.shares
  }
}

pub fn Entry.marked(self) -> Votes {
  match @instruction {
    :add(marked) | :replace(marked) => marked
    :pass(transfer) => transfer.ballot
  }
}

fn Entry.is_pass(self) -> Bool { @instruction is :pass(_) }
fn Entry.is_replacement(self) -> Bool { @instruction is :replace(_) }

fn Proxy.entry_on(self, resolution: Int) -> Entry? {
  claim (result is not none) == (@lines.has(resolution) and not @is_withdrawn)
  claim if result is some(entry) {
    entry.proxy == @number and @lines.get(resolution) == some(entry.instruction)
  }

  if @is_withdrawn { return none }
  Entry { proxy: @number, instruction: try @lines.get(resolution) }
}

// Returns the lines that stand on a resolution, in the order in which they draw on the entitlement.
// `proxies` are one broker's, in the order received.
pub fn standing_on(proxies: [Proxy], resolution: Int) -> List<Entry> {
  // A proxy's line stands if no later proxy that's still in force replaces that resolution.
  claim every at in 0..proxies.size {
    if proxies[at].entry_on(resolution) is some(entry)
        and not is_replaced_on(proxies, at, resolution) {
      result.has(entry)
    }
  }

  entries = proxies.filter_map(proxy => proxy.entry_on(resolution))
  prove every at in 0..proxies.size {
    if proxies[at].entry_on(resolution) is some(entry)
        and not is_replaced_on(proxies, at, resolution) {
      any place in 0..entries.size { entries[place] == entry and not is_replaced(entries, place) }
    }
  } by {
    keeps_its_place(proxies, at, resolution)
  }

  standing(entries)
}

proof fn keeps_its_place(proxies: [Proxy], at: Int, resolution: Int) {
  require 0 <= at < proxies.size

  spec entries = proxies.filter_map(proxy => proxy.entry_on(resolution))
  spec place = proxies[..at].filter_map(proxy => proxy.entry_on(resolution)).size

  claim if proxies[at].entry_on(resolution) is some(entry)
      and not is_replaced_on(proxies, at, resolution) {
    place < entries.size and entries[place] == entry and not is_replaced(entries, place)
  }

  if at < proxies.size - 1 { keeps_its_place(proxies[..proxies.size - 1], at, resolution) }
}

spec fn is_replaced_on(proxies: [Proxy], at: Int, resolution: Int) -> Bool {
  any later in 0..proxies.size {
    later > at
      and not proxies[later].is_withdrawn
      and proxies[later].lines.get(resolution) is some(:replace(_))
  }
}

// Legal proxies come first, since a broker can't vote shares whose rights it has passed on.
fn standing(entries: [Entry]) -> List<Entry> {
  // A line stands unless it's the broker's own vote, and a replacement came after it.
  claim every at in 0..entries.size {
    if entries[at].is_pass() or not is_replaced(entries, at) { result.has(entries[at]) }
  }

  claim every entry in result {
    any at in 0..entries.size {
      entries[at] == entry and (entry.is_pass() or not is_replaced(entries, at))
    }
  }

  // No line stands twice.
  claim every entry: Entry {
    result.count(each => each == entry) <= entries.count(each => each == entry)
  }

  start = entries.find_last_where(entry => entry.is_replacement()) else 0
  entries.filter(entry => entry.is_pass()) + entries[start..].filter(entry => not entry.is_pass())
}

spec fn is_replaced(entries: [Entry], at: Int) -> Bool {
  any later in 0..entries.size { later > at and entries[later].is_replacement() }
}

// A proxy that's withdrawn, or that doesn't name a resolution, might as well never have been filed.
pub proof fn has_no_effect(all: [Proxy], at: Int, others: [Proxy], resolution: Int) {
  require 0 <= at < all.size and identical(others, all.without(at))
  require all[at].is_withdrawn or not all[at].lines.has(resolution)

  claim standing_on(all, resolution) == standing_on(others, resolution)
}
