fn span(from: Size, to: Size, step: Size = 1) -> Values { :range(Range { from, to, step }) }

fn only(value: Size) -> Values { :listed([value]) }

fn expect_refusal(space: Space, code: Str) {
  expect space.candidates() fails refusal
    and refusal.status == 400
    and refusal.client_code() == code
}

test "a range goes up by its step, and never passes its end" {
  expect span(1, 4, 2).at_least(0) == [1, 3]
  expect span(1, 5, 2).at_least(0) == [1, 3, 5]
  expect span(7, 7, 9).at_least(0) == [7]
  expect span(1, 1 << 56, 1 << 56).at_least(0) == [1]
}

test "values are a list or a range, of 1 to 1,000 numbers that fit in a grid" {
  for good in [
    json.encode(List.filled(1_000, 1 << 56)),
    `{"from":0,"to":999,"step":1}`,
    `{"from":0,"to":2999,"step":3}`,
  ] {
    expect json.try_decode<Values>(good) is not none
  }

  for bad in [
    "[]",
    "[-1,0]",
    "[1.5]",
    "[{(1 << 56) + 1}]",
    json.encode(List.filled(1_001, 1)),
    "4",
    `{"from":0,"to":1000,"step":1}`,
    `{"from":0,"to":3000,"step":3}`,
    `{"from":5,"to":4,"step":2}`,
    `{"from":1,"to":4,"step":0}`,
    `{"from":4,"to":1,"step":-1}`,
    `{"from":-1,"to":4,"step":1}`,
    `{"from":0,"to":72057594037927937,"step":72057594037927936}`,
    `{"from":1,"to":4}`,
  ] {
    expect json.try_decode<Values>(bad) is none
  }
}

test "there may be 1,000 candidates, but no more" {
  space = Space { memory: span(0, 999), min: only(0), low: only(0), high: only(0) }
  expect space.candidates().size == 999
  expect Space { ..space, memory: span(1, 1_000) }.candidates().size == 1_000
  expect_refusal(
    Space { ..space, memory: span(1, 1_000), high: :listed([0, 1_000]) },
    "too_many_candidates",
  )
}

// Trying each combination would take hours.
test "combinations that aren't settings cost nothing, whichever field rules them out" {
  (small, large) = (span(1, 1_000), span(1_000, 1_999))
  space = each(
    Space { memory: small, min: large, low: small, high: small },
    Space { memory: small, min: large, low: large, high: small },
    Space { memory: small, min: large, low: large, high: large },
  )

  expect space.candidates() == [Setting { memory: 1_000, min: 1_000, low: 1_000, high: 1_000 }]
  expect_refusal(Space { ..space, min: span(1_001, 2_000) }, "no_candidates")
  expect_refusal(Space { ..space, memory: span(0, 999) }, "no_candidates")
  expect_refusal(
    Space { memory: small, min: small, low: small, high: small },
    "too_many_candidates",
  )
}

type Small = Int where 0 <= it <= 7
type Few = List<Small> where 1 <= it.size <= 6

fn listed(values: Few) -> Values { :listed(values.map(value => Size(value))) }

test "the candidates are those that trying every combination finds" (
  memories: Few,
  mins: Few,
  lows: Few,
  highs: Few,
) {
  var valid = Set<Setting>()
  for memory in memories {
    for min in mins {
      for low in lows {
        for high in highs {
          if memory >= 1 and min <= low <= high <= memory {
            valid.add(Setting { memory, min, low, high })
          }
        }
      }
    }
  }

  space = Space {
    memory: listed(memories),
    min: listed(mins),
    low: listed(lows),
    high: listed(highs),
  }

  if valid.is_empty() { return expect_refusal(space, "no_candidates") }
  expect space.candidates().sorted() == valid.keys().sorted()
}
