// Why a quorum is settled exactly when it's safe. Each broker ends with between its `fewest` and
// its `most` shares present, and there's an ending that reaches each of those.
part of attendance

proof fn meeting_is_bounded(books: [List<Position>], is_open: Bool, ends: [List<Ending>]) {
  require could_books_end(books, is_open, ends)

  claim presences_in(books, is_open).sum(each => each.fewest)
    <= ends.sum(each => present_in(each))
    <= presences_in(books, is_open).sum(each => each.most)

  if books.size > 0 {
    last = books.size - 1
    meeting_is_bounded(books[..last], is_open, ends[..last])
    broker_is_bounded(books[last], is_open, ends[last])
  }
}

proof fn broker_is_bounded(book: [Position], is_open: Bool, endings: [Ending]) {
  require outcome.could_all_end(book, is_open, endings)

  claim presence_in(book, is_open).fewest <= present_in(endings) <= presence_in(book, is_open).most

  if book.size > 0 {
    last = book.size - 1
    broker_is_bounded(book[..last], is_open, endings[..last])
  }
}

proof fn worst_for_meeting(books: [List<Position>], is_open: Bool, is_met: Bool) {
  spec ends = books.map(book => worst_endings(book, is_open, is_met))
  spec brokers = presences_in(books, is_open)

  claim ends.sum(each => present_in(each))
    == if is_met { brokers.sum(each => each.fewest) } else { brokers.sum(each => each.most) }

  if books.size > 0 {
    last = books.size - 1
    worst_for_meeting(books[..last], is_open, is_met)
    worst_for_broker(books[last], is_open, is_met)
  }
}

proof fn worst_for_broker(book: [Position], is_open: Bool, is_met: Bool) {
  spec presence = presence_in(book, is_open)

  claim present_in(worst_endings(book, is_open, is_met))
    == if is_met { presence.fewest } else { presence.most }

  if book.size > 0 { worst_for_broker(book[..book.size - 1], is_open, is_met) }
}

spec fn worst_endings(book: [Position], is_open: Bool, is_met: Bool) -> List<Ending> {
  claim outcome.could_all_end(book, is_open, result)

  book.map(position => worst_ending(position, is_open, is_met))
}

spec fn worst_ending(position: Position, is_open: Bool, is_met: Bool) -> Ending {
  (counted, held) = (position.counted, position.held)
  if not is_met {
    free = held + (if is_open { position.unvoted } else { position.overstruck })
    return Ending {
      in_favor: counted.in_favor,
      against: counted.against,
      abstain: counted.abstain + free,
    }
  }

  left = max(counted.total() - held, 0)
  in_favor = min(counted.in_favor, left)
  against = min(counted.against, left - in_favor)
  Ending { in_favor, against, abstain: left - in_favor - against }
}
