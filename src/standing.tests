fn graph(count: Size, pairs: [(Int, Int)]) -> Attacks {
  Attacks {
    rows: List.filled_by(count, from => List.filled_by(count, to => pairs.has((from, to)))),
  }
}

test "a claim is knocked down, and then rescued" {
  expect graph(0, []).judge().is_empty()
  expect graph(1, []).judge() == [:stands]
  expect graph(2, [(1, 0)]).judge() == [:knocked_down, :stands]
  expect graph(3, [(1, 0), (2, 1)]).judge() == [:stands, :knocked_down, :stands]
}

test "one attack that's left standing is enough" {
  expect graph(4, [(1, 0), (2, 1), (3, 0)]).judge()[0] == :knocked_down
}

test "circles of any length are undecided" {
  expect graph(1, [(0, 0)]).judge() == [:undecided]
  expect graph(2, [(0, 1), (1, 0)]).judge() == [:undecided, :undecided]
  expect graph(3, [(0, 1), (1, 2), (2, 0)]).judge() == [:undecided, :undecided, :undecided]
  expect graph(3, [(0, 1), (1, 2), (2, 0)]).circle_of(1) == [0, 1, 2]
}

test "a claim that a circle attacks is undecided, but isn't in the circle" {
  attacks = graph(3, [(1, 2), (2, 1), (1, 0)])
  expect attacks.judge()[0] == :undecided
  expect attacks.circle_of(0).is_empty()
  expect attacks.circle_of(2) == [1, 2]
}

test "an attack from outside breaks a circle" {
  attacks = graph(3, [(0, 1), (1, 0), (2, 1)])
  expect attacks.judge() == [:stands, :knocked_down, :stands]
  expect attacks.circle_of(0).is_empty()
}

// The spec's sentence, read as a game in which the defense may not repeat itself.
fn can_defend(target: Int, pairs: [(Int, Int)], used: List<Int>) -> Bool {
  not used.has(target) and pairs.all(((attacker, attacked)) => {
    attacked != target or pairs.any(((defender, answered)) => {
      answered == attacker and can_defend(defender, pairs, used + [target])
    })
  })
}

// Returns the attacks among three claims that these nine bits choose.
fn pairs_of(bits: Int) -> List<(Int, Int)> {
  var pairs = List<(Int, Int)>()
  for bit in 0..9 {
    if ((bits >> bit) & 1) == 1 { pairs.push((bit / 3, bit % 3)) }
  }

  pairs
}

test "every dispute of three claims is judged as the spec's words say" {
  for bits in 0..512 {
    pairs = pairs_of(bits)
    for at, status in graph(3, pairs).judge() {
      expect (status == :stands) == can_defend(at, pairs, [])
      expect (status == :knocked_down)
        == pairs.any(((from, to)) => to == at and can_defend(from, pairs, []))
    }
  }
}

// Whether a chain of at most this many attacks leads from one claim to the other.
fn leads_to(start: Int, end: Int, pairs: [(Int, Int)], steps: Int) -> Bool {
  steps > 0 and pairs.any(((from, to)) => {
    from == start and (to == end or leads_to(to, end, pairs, steps - 1))
  })
}

test "a circle is the undecided claims that lead to a claim and back from it" {
  for bits in 0..512 {
    attacks = graph(3, pairs_of(bits))
    statuses = attacks.judge()
    open = pairs_of(bits)
      .filter(((from, to)) => { statuses[from] == :undecided and statuses[to] == :undecided })

    for at in 0..3 {
      expect attacks.circle_of(at)
        == [0, 1, 2].filter(other => leads_to(at, other, open, 3) and leads_to(other, at, open, 3))
    }

    // The sloth says that any other undecided claim hangs on a circle, so there has to be one.
    expect statuses.has(:undecided) == [0, 1, 2].any(at => not attacks.circle_of(at).is_empty())
  }
}
