// The one Play that counts. Only this file can assign to it, so no other can put back an old one.
// Keep the file to these four changes, and decide on them in game.stet and kept.stet.
import ./address
import ./records
import ./rules/levels { Level }
import ./rules/play { Bookmark, Play }

pub var play = first_play()

fn first_play() -> Play { Play(address.level_asked_for() else records.first_unwon()) }

pub fn begin(level: Level, is_watched: Bool) {
  claim @play.level == level and @play.week.now == 0 and @play.week.peals.is_empty()
  claim @play.is_watched == is_watched

  @play = Play(level, is_watched)
}

// Returns false if the bookmark isn't that of a week that's under way.
pub fn open_bookmark(mark: Bookmark) -> Bool {
  claim if result {
    Level.from_name(mark.valley) == @play.level
      and @play.bookmark() == mark
      and @play.week.outcome == :undecided
      and not @play.is_watched
  } else {
    identical(@play, old @play)
  }

  @play = Play.from_bookmark(mark) else return false
  true
}

pub fn ring() -> Bool {
  claim @play.week.goes_on_from(old @play.week)
  claim result == old @play.can_ring() and not @play.can_ring()

  @play.ring()
}

pub fn tick() {
  claim @play.week.goes_on_from(old @play.week)

  @play.tick()
}
