// The week that counts, as against the copies of it that a forecast plays out. No other file can
// put a Week into a Play, so the page can't skip ahead to one of those.
import ./clock { minutes_per_day }
import ./levels { Level }
import ./week { Week }

pub type Play { pub readonly level: Level, pub readonly week: Week }
  claim @week.valley == @level.valley()
  claim every method { @week.goes_on_from(old @week) }

pub fn Play.new(level: Level) -> Play {
  claim result.level == level and result.week.now == 0 and result.week.peals.is_empty()

  Play { level, week: Week(level.valley()) }
}

pub fn Play.ring(edit self) -> Bool {
  claim @level == old @level and @week.now == old @week.now and @week.noons == old @week.noons
  claim result == old @week.can_ring() and not @week.can_ring()

  @week.ring()
}

pub fn Play.tick(edit self) {
  claim @level == old @level
  claim @week.now == old @week.now + (if old @week.outcome == :undecided { 1 } else { 0 })
  claim every peal in @week.peals[old @week.peals.size..] { peal.bell != :tower }

  @week.tick()
}

// How many days the win took, which is what the stars are counted from.
pub fn Play.days_to_win(self) -> Int {
  proved require @week.outcome == :together
  claim result * minutes_per_day == @week.now and 1 <= result <= 7

  @week.nightly_spreads.size
}
