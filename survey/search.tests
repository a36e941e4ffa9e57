import /site/src/rules/levels { Level }

test "the search makes par in the valleys that were drawn by hand, and finds a way to copy" {
  level = Level.all[each(0..7)]
  wins = quickest_wins(level.valley(), rings_every(15) + [none], 100)
  expect wins.size > 0 and wins.all(rings => rings.size == level.par)
  expect steadiest(level.valley(), wins)?.size == level.par
}

// The ticket for the hundred valleys gives this figure.
test "the lowest Ring now makes par in five of those seven" {
  easy = Level.all[..7].filter(
    it => not quickest_wins(it.valley(), rings_every(15), 1, days: it.par).is_empty()
  )
  expect easy.size == 5
}
