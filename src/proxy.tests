const adds: Instruction = :add(Votes { in_favor: 10 })
const replaces: Instruction = :replace(Votes { against: 10 })
const passes: Instruction = :pass(Transfer { shares: 10 })

fn corrects(form: Int) -> Instruction { :correct(form, Votes { abstain: 10 }) }

// Each of these is a proxy that names only resolution 1. They're numbered from 1.
fn filed(instructions: [Instruction]) -> List<Proxy> {
  List.filled_by(instructions.size, at => {
    Proxy { number: at + 1, lines: Map.of_pairs([(1, instructions[at])]) }
  })
}

fn numbers_standing(proxies: [Proxy], resolution: Int = 1) -> List<Int> {
  standing_on(proxies, resolution).map(entry => entry.proxy)
}

expect numbers_standing([]).is_empty()
expect numbers_standing(filed([adds, adds])) == [1, 2]
expect numbers_standing(filed([replaces])) == [1]
expect numbers_standing(filed([adds, replaces, adds, replaces, adds])) == [4, 5]
expect numbers_standing(filed([adds, passes, adds, passes])) == [2, 4, 1, 3]
expect numbers_standing(filed([passes, adds, replaces])) == [1, 3]

test "a replacement leaves the resolutions that it doesn't name" {
  var proxies = filed([adds, replaces])
  proxies[0].lines[2] = adds
  expect numbers_standing(proxies, 1) == [2]
  expect numbers_standing(proxies, 2) == [1]
}

test "a withdrawn replacement replaces nothing" {
  var proxies = filed([adds, replaces, adds])
  proxies[1].is_withdrawn = true
  expect numbers_standing(proxies) == [1, 3]
}

expect numbers_standing(filed([adds, adds, corrects(2)])) == [1, 3]
expect numbers_standing(filed([adds, adds, corrects(1), adds, passes])) == [5, 2, 3, 4]
expect numbers_standing(filed([adds, adds, corrects(1), corrects(2), corrects(1)])) == [4, 5]
expect numbers_standing(filed([replaces, adds, corrects(2)])) == [1, 3]
expect numbers_standing(filed([adds, corrects(1), replaces])) == [3]

test "a correction leaves the resolutions that it doesn't name" {
  var proxies = filed([adds, corrects(1), corrects(1)])
  proxies[0].lines[2] = adds
  proxies[0].lines[3] = adds
  proxies[1].lines[2] = corrects(1)
  expect [1, 2, 3].map(resolution => numbers_standing(proxies, resolution)) == [[3], [2], [1]]
}

test "a form's last version that isn't withdrawn is the one that stands" {
  var proxies = filed([adds, corrects(1), corrects(1)])
  for edit each_proxy in proxies { each_proxy.is_withdrawn = each(false, true) }
  left = proxies.filter(version => not version.is_withdrawn).map(version => version.number)
  expect numbers_standing(proxies) == left.last_items(1)
}
