// The inductions behind the claims of `standing_on`.
part of proxy

proof fn in_two_parts(proxies: [Proxy], resolution: Int) {
  spec entries = proxies.filter_map(proxy => proxy.entry_on(resolution))

  claim entries.filter(entry => entry.is_pass()) == passed_on(proxies, resolution)
  claim since_replacement(entries) == voted_on(proxies, resolution)

  if proxies.last() is some(last) {
    earlier = proxies[..proxies.size - 1]
    in_two_parts(earlier, resolution)
    if last.entry_on(resolution) is some(entry) {
      one_more_line(earlier.filter_map(proxy => proxy.entry_on(resolution)), entry)
    }
  }
}

spec fn since_replacement(entries: [Entry]) -> [Entry] {
  start = entries.find_last_where(entry => entry.is_replacement()) else 0
  entries[start..].filter(entry => not entry.is_pass())
}

proof fn one_more_line(entries: [Entry], next: Entry) {
  claim since_replacement(entries + [next]) == match next.instruction {
    :add(_) => since_replacement(entries) + [next]
    :replace(_) => [next]
    :correct(form, _) => since_replacement(entries).filter(each => each.original() != form) + [next]
    :pass(_) => since_replacement(entries)
  }
}

proof fn none_stands_twice(proxies: [Proxy], resolution: Int) {
  claim every number: Int {
    passed_on(proxies, resolution).count(entry => entry.proxy == number)
        + voted_on(proxies, resolution).count(entry => entry.proxy == number)
      <= proxies.count(each => each.number == number)
  }

  if proxies.size > 0 { none_stands_twice(proxies[..proxies.size - 1], resolution) }
}

pub proof fn passed_stand(proxies: [Proxy], resolution: Int) {
  spec passed = passed_on(proxies, resolution)

  claim every entry in passed { entry.is_pass() }
  claim every at in 0..proxies.size {
    if proxies[at].entry_on(resolution) is some(entry) and entry.is_pass() { passed.has(entry) }
  }

  claim every entry in passed {
    any at in 0..proxies.size { proxies[at].entry_on(resolution) == some(entry) }
  }

  claim if is_numbered_in_order(proxies) {
    every later in 0..passed.size {
      every earlier in 0..later { passed[earlier].proxy < passed[later].proxy }
    }
  }

  if proxies.size > 0 { passed_stand(proxies[..proxies.size - 1], resolution) }
}

pub proof fn voted_stand(proxies: [Proxy], resolution: Int) {
  spec voted = voted_on(proxies, resolution)

  claim every entry in voted { not entry.is_pass() }
  claim every at in 0..proxies.size {
    if proxies[at].entry_on(resolution) is some(entry)
        and not entry.is_pass()
        and not is_replaced_on(proxies, at, resolution) {
      voted.has(entry)
    }
  }

  claim every entry in voted {
    any at in 0..proxies.size {
      proxies[at].entry_on(resolution) == some(entry)
        and not is_replaced_on(proxies, at, resolution)
    }
  }

  claim if is_numbered_in_order(proxies) {
    every later in 0..voted.size {
      every earlier in 0..later { voted[earlier].proxy < voted[later].proxy }
    }
  }

  if proxies.size > 0 { voted_stand(proxies[..proxies.size - 1], resolution) }
}
