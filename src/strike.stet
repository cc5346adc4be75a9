// Inspectors resolve an overvote by striking shares from the broker's lines. Striking held shares
// discards them, and striking counted ones lets held shares take their place.
import sql { Row }
import ./count
import ./proxy { Entry, Instruction, Proxy, Transfer }
import ./votes { Shares, Votes }

// Votes are struck from the broker's own lines, and passed shares from a legal proxy's.
pub data Strike is Row { votes: Votes = Votes {}, passed: Shares = 0 }

pub fn Strike.size(self) -> Int { @votes.total() + @passed }

// Returns what's left of a line, or none if it doesn't have the shares that are struck.
pub fn Strike.applied_to(self, line: Instruction) -> Instruction? {
  claim if result is some(left) {
    Entry { proxy: 0, instruction: left }.shares()
      == Entry { proxy: 0, instruction: line }.shares() - @size()
  }

  // Each choice loses just the votes that were struck from it.
  claim if result is some(left) {
    was = Entry { proxy: 0, instruction: line }.marked()
    now = Entry { proxy: 0, instruction: left }.marked()
    now.in_favor == was.in_favor - @votes.in_favor
      and now.against == was.against - @votes.against
      and now.abstain == was.abstain - @votes.abstain
  }

  claim (result is not none) == @is_on(line)

  match line {
    :add(marked) if @passed == 0 => :add(try marked.minus(@votes))
    :replace(marked) if @passed == 0 => :replace(try marked.minus(@votes))
    :correct(form, marked) if @passed == 0 => :correct(form, try marked.minus(@votes))
    :pass(transfer) if @votes.total() == 0 => {
      :pass(Transfer { ..transfer, shares: try Shares.of(transfer.shares - @passed) })
    }
    else => none
  }
}

// Moves shares from one of a proxy's lines to those that are struck from it.
pub fn Strike.take_from(self, edit filed: Proxy, resolution: Int) {
  claim (old filed).lines.get(resolution) is some(was)
    and filed.lines.get(resolution) == @applied_to(was)
  claim filed.struck.get(resolution) == some(((old filed).struck.get(resolution) else 0) + @size())
  claim every other: Int {
    if other != resolution { filed.entry_on(other) == (old filed).entry_on(other) }
  }

  edit line = filed.lines.get(resolution) else panic("a foreign key names a line of this proxy")
  line = @applied_to(line) else panic("a ruling fits the line that it strikes")
  filed.struck.get_or_insert(resolution, 0) += @size()
}

pub spec fn Strike.is_on(self, line: Instruction) -> Bool {
  match line {
    :add(marked) | :replace(marked) | :correct(_, marked) =>
      @passed == 0 and @votes.is_within(marked)
    :pass(transfer) => @votes.total() == 0 and @passed <= transfer.shares
  }
}

// A ruling may strike shares that a standing line has, up to as many as are held.
pub spec fn Strike.is_allowed(self, number: Int, entitlement: Int, standing: [Entry]) -> Bool {
  standing.find_where(each => each.proxy == number) is some(at)
    and @is_on(standing[at].instruction)
    and @size() <= max(standing.sum(entry => entry.shares()) - entitlement, 0)
}

pub type Refusal = not_standing | not_on_proxy | over_excess

// Says why a proxy's line can't be struck, given the lines that stand on its resolution.
pub fn Strike.refusal(self, number: Int, entitlement: Shares, standing: [Entry]) -> Refusal? {
  claim (result is none) == @is_allowed(number, entitlement, standing)

  // A ruling only ever removes excess, so it can't cost a broker shares that it's entitled to.
  claim if result is none {
    standing.sum(entry => entry.shares()) - @size() >= entitlement or @size() == 0
  }

  entry = standing.first_where(each => each.proxy == number) else return :not_standing
  if @applied_to(entry.instruction) is none { return :not_on_proxy }
  if @size() > count.match_entitlement(entitlement, standing).position.held { return :over_excess }
  none
}
