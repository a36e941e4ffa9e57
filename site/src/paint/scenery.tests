import ../rules/levels { Level }
import ./buildings

test "in every valley, nothing is built on a mountain or in the lake" {
  valley = Level.all[each(0..Level.all.size)].valley()
  (mountains, lake) = rough_ground(valley)
  built = valley.villages.map(it => buildings.village_area(spot_of(it.place)))
    + [buildings.tower_area(spot_of(valley.tower))]
  for i, area in built {
    expect area.is_on_map(margin: 0.0)
    expect area.overlap_with(mountains + [lake] + built[..i]) == 0.0
  }
}
