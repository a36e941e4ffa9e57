import /site/src/rules/levels { Level }

test "a hint names the villages that can't hear the tower, or else tells of one that's hard to move" {
  hints = [Level.seven_bells, :three_steeples, :three_dales].map(it => write(it.valley(), it.way()))
  expect hints == [
    "Abbey and Elm can't hear you. One way to par passes up Monday's lowest “Ring now” by 39m.",
    "Cray hears no bell but yours. One way to par gathers the noons near 08:00.",
    "Dent hears you 48m after Eller. One way to par gathers the noons near 14:00.",
  ]
}
