// The week that counts, as against the copies of it that a forecast plays out. No other file can
// put a Week into a Play, so the page can't skip ahead to one of those.
import json { Json }
import ./clock { minutes_per_day }
import ./levels { Level }
import ./valley { Peal }
import ./week { Minute, Week, day_of }

part proofs/play

// A week that's watched rings by itself, to show the way through its valley.
pub type Play { pub readonly level: Level, pub readonly week: Week, pub readonly is_watched: Bool }
  claim @week.valley == @level.valley()
  claim every method {
    @week.goes_on_from(old @week) and @is_watched == old @is_watched
  }

  // The player's week follows from its valley and its ring times alone, so a bookmark loses
  // nothing.
  claim if not @is_watched { @week == played_with(@level, @week.rings(), @week.now) }

  // Whatever is done to a watched week, its tower rings at no time but the way's.
  claim if @is_watched {
    every peal in @week.peals { peal.bell != :tower or is_on_the_way(@level, peal.rung_at) }
  }

// The week at a minute, if the player has pulled the rope at just these minutes.
spec fn played_with(level: Level, rings: [Int], now: Int) -> Week {
  arrived = if now <= 0 { Week(level.valley()) } else { ticked(played_with(level, rings, now - 1)) }
  if rings.has(now) { rung(arrived) } else { arrived }
}

// A claim can't call a method that edits, so these two call them on a copy.
fn ticked(before: Week) -> Week {
  var after = copy before
  after.tick()
  after
}

fn rung(before: Week) -> Week {
  var after = copy before
  _ = after.ring()
  after
}

fn is_on_the_way(level: Level, minute: Int) -> Bool {
  level.way().get(day_of(minute)) is some(time) and time == minute % minutes_per_day
}

pub fn Play.new(level: Level, is_watched: Bool = false) -> Play {
  claim result.level == level and result.week.now == 0 and result.week.peals.is_empty()
  claim result.is_watched == is_watched

  Play { level, week: Week(level.valley()), is_watched }
}

pub fn Play.can_ring(self) -> Bool { not @is_watched and @week.can_ring() }

pub fn Play.ring(edit self) -> Bool {
  claim @level == old @level and @week.now == old @week.now and @week.noons == old @week.noons
  claim if @is_watched {
    not result and identical(self, old self)
  } else {
    result == old @week.can_ring() and not @week.can_ring()
  }

  spec before = @week
  is_rung = not @is_watched and @week.ring()
  proof if is_rung { ringing_goes_on(@level, before, @week) }
  is_rung
}

pub fn Play.tick(edit self) {
  claim @level == old @level
  claim @week.now == old @week.now + (if old @week.outcome == :undecided { 1 } else { 0 })
  claim if not @is_watched {
    every peal in @week.peals[old @week.peals.size..] { peal.bell != :tower }
  }

  // A watched week doesn't let the minute of a ring go by.
  claim if @is_watched and is_on_the_way(@level, @week.now) { not @week.can_ring() }

  spec before = @week
  @week.tick()
  proof if not @is_watched and before.outcome == :undecided { time_goes_on(@level, before, @week) }
  if @is_watched and is_on_the_way(@level, @week.now) { _ = @week.ring() }
}

// How many days the win took, which is what the stars are counted from.
pub fn Play.days_to_win(self) -> Int {
  proved require @week.outcome == :together
  claim result * minutes_per_day == @week.now and 1 <= result <= 7

  @week.nightly_spreads.size
}

// All that the player decided in a week. The rest is worked out again by the rules, so no bookmark
// can bring back a week that couldn't have been played.
pub data Bookmark { valley: Text, rings: List<Int>, now: Minute }
pub Bookmark is Json { is_saved = true }

pub fn Play.bookmark(self) -> Bookmark {
  Bookmark { valley: @level.name, rings: @week.rings(), now: @week.now }
}

// Gives none unless the bookmark is that of a week that's still under way.
pub fn Play.from_bookmark(mark: Bookmark) -> Play? {
  claim if result is some(play) {
    play.bookmark() == mark and play.week.outcome == :undecided and not play.is_watched
  }

  // Leaving and coming back changes nothing at all.
  claim every left: Play {
    if left.bookmark() == mark and left.week.outcome == :undecided and not left.is_watched {
      result == left
    }
  }

  prove every named: Level { Level.from_name(named.name) == named }
  level = try Level.from_name(mark.valley)
  replayed = replay(level, mark.rings, mark.now)
  if replayed.outcome != :undecided or replayed.now != mark.now { return none }
  if replayed.rings() != mark.rings { return none }
  Play { level, week: replayed, is_watched: false }
}

fn replay(level: Level, rings: [Int], until: Minute) -> Week {
  claim result == played_with(level, rings, until) and result.valley == level.valley()

  // A damaged bookmark may list any number of rings, so they aren't searched at every minute.
  pulls = Set.of(rings)
  var replayed = Week(level.valley())
  if pulls.has(0) { _ = replayed.ring() }
  for minute in 1..until + 1 {
    invariant replayed == played_with(level, rings, minute - 1)

    replayed.tick()
    if pulls.has(minute) { _ = replayed.ring() }
  }

  replayed
}

pub proof fn a_bookmark_reads_back(mark: Bookmark) {
  claim json.try_decode<Bookmark>(json.encode(mark)) == mark
}
