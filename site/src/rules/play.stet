// The week that counts, as against the copies of it that a forecast plays out. No other file can
// put a Week into a Play, so the page can't skip ahead to one of those.
import json { Json }
import ./clock { minutes_per_day }
import ./levels { Level }
import ./week { Minute, Week, day_of }

// A week that's watched rings by itself, to show the way through its valley.
pub type Play { pub readonly level: Level, pub readonly week: Week, pub readonly is_watched: Bool }
  claim @week.valley == @level.valley()
  claim every method {
    @week.goes_on_from(old @week) and @is_watched == old @is_watched
  }

  // Whatever is done to a watched week, its tower rings at no time but the way's.
  claim if @is_watched {
    every peal in @week.peals { peal.bell != :tower or is_on_the_way(@level, peal.rung_at) }
  }

fn is_on_the_way(level: Level, minute: Int) -> Bool {
  level.way().get(day_of(minute)) is some(time) and time == minute % minutes_per_day
}

pub fn Play.new(level: Level, is_watched: Bool = false) -> Play {
  claim result.level == level and result.week.now == 0 and result.week.peals.is_empty()
  claim result.is_watched == is_watched

  Play { level, week: Week(level.valley()), is_watched }
}

pub fn Play.can_ring(self) -> Bool { not @is_watched and @week.can_ring() }

pub fn Play.ring(edit self) -> Bool {
  claim @level == old @level and @week.now == old @week.now and @week.noons == old @week.noons
  claim if @is_watched {
    not result and identical(self, old self)
  } else {
    result == old @week.can_ring() and not @week.can_ring()
  }

  not @is_watched and @week.ring()
}

pub fn Play.tick(edit self) {
  claim @level == old @level
  claim @week.now == old @week.now + (if old @week.outcome == :undecided { 1 } else { 0 })
  claim if not @is_watched {
    every peal in @week.peals[old @week.peals.size..] { peal.bell != :tower }
  }

  // A watched week doesn't let the minute of a ring go by.
  claim if @is_watched and is_on_the_way(@level, @week.now) { not @week.can_ring() }

  @week.tick()
  if @is_watched and is_on_the_way(@level, @week.now) { _ = @week.ring() }
}

// How many days the win took, which is what the stars are counted from.
pub fn Play.days_to_win(self) -> Int {
  proved require @week.outcome == :together
  claim result * minutes_per_day == @week.now and 1 <= result <= 7

  @week.nightly_spreads.size
}

// All that the player decided in a week. The rest is worked out again by the rules, so no bookmark
// can bring back a week that couldn't have been played.
pub data Bookmark { valley: Text, rings: List<Int>, now: Minute }
pub Bookmark is Json { is_saved = true }

pub fn Play.bookmark(self) -> Bookmark {
  Bookmark { valley: @level.name, rings: @week.rings(), now: @week.now }
}

// Gives none unless the bookmark is that of a week that's still under way.
pub fn Play.resume(mark: Bookmark) -> Play? {
  level = try Level.from_name(mark.valley)
  resumed = Play { level, week: replay(level, mark.rings, mark.now), is_watched: false }
  if resumed.week.outcome == :undecided and resumed.bookmark() == mark { resumed } else { none }
}

fn replay(level: Level, rings: [Int], until: Minute) -> Week {
  var replayed = Week(level.valley())
  for minute in 0..=until {
    if minute > 0 { replayed.tick() }
    if rings.has(minute) { _ = replayed.ring() }
  }

  replayed
}
