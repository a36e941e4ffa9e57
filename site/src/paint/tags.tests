import ../rules/levels { Level }
import ../rules/play { Play }

test "in every valley, each keeper's newest nudge has a tag, and no tag covers anything" {
  level = Level.all[each(0..Level.all.size)]
  var watched = Play(level, is_watched: true)
  while watched.week.outcome == :undecided {
    watched.tick()
    shown = watched.week

    // The tags stay where they are until one comes or goes.
    if not shown.nudges.any(it => shown.now - it.heard_at is 0 | tags.minutes_shown) { continue }
    for size in [15.0, 16.0, 20.0, 25.5] {
      placed = lay_out(shown, size)
      for village in 0..shown.noons.size {
        newest = shown.nudges.last_where(it => it.village == village) else continue
        expect placed.any(it => it.nudge == newest) == (shown.now - newest.heard_at < 110)
      }

      for i, tag in placed {
        others = labels.areas(shown.valley, size) + placed[..i].map(it => it.area)
        expect tag.area.is_on_map(margin: 8.0)
        expect (size, shown.now, tag.area.overlap_with(others)) == (size, shown.now, 0.0)
      }
    }
  }
}
