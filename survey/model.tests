import /site/src/rules/levels { Level }
import /site/src/rules/week { Week, run_until }

test "the model has the game's noons each night, whatever the first ones and the rings" (
  level: Level,
  first_noons: List<TimeOfDay>,
  rings: List<TimeOfDay?>,
) {
  var layout = level.valley()
  for i in 0..min(first_noons.size, layout.villages.size) {
    layout.villages[i].first_noon = first_noons[i]
  }

  var played = Week(layout), night = Night(layout)
  for ring in rings {
    if played.outcome != :undecided { break }
    if ring is some(time) {
      run_until(edit played, played.now + time)
      expect played.ring()
    }

    played = played.tonight()
    night = night.next(Earshot(layout), ring)
    expect night.noons == played.noons
  }
}
