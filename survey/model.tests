import /site/src/rules/levels { Level }
import /site/src/rules/week { Week, run_until }

test "the model has the game's noons each night, whatever the first ones and the rings" (
  level: Level,
  first_noons: List<TimeOfDay>,
  rings: List<TimeOfDay?>,
) {
  var valley = level.valley()
  for i in 0..min(first_noons.size, valley.villages.size) {
    valley.villages[i].first_noon = first_noons[i]
  }

  var played = Week(valley), night = Night(valley)
  for ring in rings {
    if played.outcome != :undecided { break }
    if ring is some(time) {
      run_until(edit played, played.now + time)
      expect played.ring()
    }

    played = played.tonight()
    night = night.next(Earshot(valley), ring)
    expect night.noons == played.noons
  }
}
