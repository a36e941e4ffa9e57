import /site/src/rules/week { Week, run_until }

test "a valley that's found is won in the game by its way, on the day that was asked for" {
  set_time_limit(120s)
  entry = find(8, 3, [30])
  var played = Week(entry.valley)
  for time in entry.way {
    run_until(edit played, played.now + time)
    expect played.ring()
    played = played.tonight()
  }

  expect played.outcome == :together and played.nightly_spreads.size == 3
  expect json.decode<Entry>(json.encode(entry)) == entry
}
