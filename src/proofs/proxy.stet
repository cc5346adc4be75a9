// The inductions behind the claims of `standing_on`.
part of proxy

proof fn in_two_parts(proxies: [Proxy], resolution: Int) {
  spec entries = proxies.filter_map(proxy => proxy.entry_on(resolution))

  claim entries.filter(entry => entry.is_pass()) == passed_on(proxies, resolution)
  claim since_replacement(entries) == voted_on(proxies, resolution)

  if proxies.last() is some(last) {
    earlier = proxies[..proxies.size - 1]
    in_two_parts(earlier, resolution)
    if last.entry_on(resolution) is some(entry) {
      one_more_line(earlier.filter_map(proxy => proxy.entry_on(resolution)), entry)
    }
  }
}

spec fn since_replacement(entries: [Entry]) -> [Entry] {
  start = entries.find_last_where(entry => entry.is_replacement()) else 0
  uncorrected(entries[start..].filter(entry => not entry.is_pass()))
}

spec fn uncorrected(own: [Entry]) -> [Entry] {
  last = own.last() else return []
  earlier = uncorrected(own[..own.size - 1])
  :correct(form, _) = last.instruction else return earlier + [last]
  earlier.filter(each => each.original() != form) + [last]
}

spec fn apart_from(own: [Entry], forms: Set<Int>) -> [Entry] {
  own.filter(each => not forms.has(each.original()))
}

// `after` has the forms that are corrected by `last`, or by a line that comes after it.
proof fn one_line_back(own: [Entry], last: Entry, before: Set<Int>, after: Set<Int>) {
  require every number: Int {
    after.has(number)
      == (before.has(number) or (last.instruction is :correct(form, _) and form == number))
  }

  claim apart_from(uncorrected(own + [last]), before)
    == apart_from(uncorrected(own), after) + apart_from([last], before)

  if last.instruction is :correct(form, _) {
    one_form_more(uncorrected(own), form, before, after)
  } else {
    filter_same(
      uncorrected(own),
      each => not before.has(each.original()),
      each => not after.has(each.original()),
    )
  }
}

proof fn one_form_more(own: [Entry], form: Int, before: Set<Int>, after: Set<Int>) {
  require every number: Int { after.has(number) == (before.has(number) or number == form) }

  claim apart_from(own.filter(each => each.original() != form), before) == apart_from(own, after)
}

proof fn one_more_line(entries: [Entry], next: Entry) {
  claim since_replacement(entries + [next]) == match next.instruction {
    :add(_) => since_replacement(entries) + [next]
    :replace(_) => [next]
    :correct(form, _) => since_replacement(entries).filter(each => each.original() != form) + [next]
    :pass(_) => since_replacement(entries)
  }
}

proof fn none_stands_twice(proxies: [Proxy], resolution: Int) {
  claim every number: Int {
    passed_on(proxies, resolution).count(entry => entry.proxy == number)
        + voted_on(proxies, resolution).count(entry => entry.proxy == number)
      <= proxies.count(each => each.number == number)
  }

  if proxies.size > 0 { none_stands_twice(proxies[..proxies.size - 1], resolution) }
}

pub proof fn passed_stand(proxies: [Proxy], resolution: Int) {
  spec passed = passed_on(proxies, resolution)

  claim every entry in passed { entry.is_pass() }
  claim every at in 0..proxies.size {
    if proxies[at].entry_on(resolution) is some(entry) and entry.is_pass() { passed.has(entry) }
  }

  claim every entry in passed {
    any at in 0..proxies.size { proxies[at].entry_on(resolution) == some(entry) }
  }

  claim if is_numbered_in_order(proxies) {
    every later in 0..passed.size {
      every earlier in 0..later { passed[earlier].proxy < passed[later].proxy }
    }
  }

  if proxies.size > 0 { passed_stand(proxies[..proxies.size - 1], resolution) }
}

pub proof fn voted_stand(proxies: [Proxy], resolution: Int) {
  spec voted = voted_on(proxies, resolution)

  claim every entry in voted { not entry.is_pass() }
  claim every at in 0..proxies.size {
    if proxies[at].entry_on(resolution) is some(entry)
        and not entry.is_pass()
        and not is_replaced_on(proxies, at, resolution) {
      voted.has(entry)
    }
  }

  claim every entry in voted {
    any at in 0..proxies.size {
      proxies[at].entry_on(resolution) == some(entry)
        and not is_replaced_on(proxies, at, resolution)
    }
  }

  claim if is_numbered_in_order(proxies) {
    every later in 0..voted.size {
      every earlier in 0..later { voted[earlier].proxy < voted[later].proxy }
    }
  }

  if proxies.size > 0 { voted_stand(proxies[..proxies.size - 1], resolution) }
}
