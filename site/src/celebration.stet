// The festival that follows a win.
import ./chimes
import ./pace { minutes_per_ms }
import ./paint/festival
import ./session

// How long the valley has been celebrating, in the game's minutes.
pub var minutes = 0

live is_won = session.play.week.outcome == :together

task celebrate {
  restart on @is_won

  @minutes = 0
  if not @is_won { return }
  for minute in festival.strokes {
    seconds_from_now = F64(minute) / minutes_per_ms / 1000.0
    for i in 0..session.play.week.noons.size { chimes.strike(:village(i), seconds_from_now) }
  }

  first_frame = await Window.next_frame()
  while @minutes < festival.length {
    frame = await Window.next_frame()
    @minutes = ((frame - first_frame) * minutes_per_ms).to_int_clamped(0, festival.length)
  }
}
