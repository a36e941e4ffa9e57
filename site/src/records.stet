// The player's best week in each valley, which the browser keeps.
import json { Json }
import storage
import ./rules/levels { Level }
import ./rules/play { Play }

data Records { fewest_days: Map<Text, Int> = Map() }
Records is Json

live saved = storage.slot("records", Records {})

pub fn stars_in(level: Level) -> Int {
  days = @saved.value.fewest_days.get(level.name) else return 0
  level.stars(days)
}

pub fn add_win(won: Play) {
  proved require won.week.outcome == :together

  (level, days) = (won.level, won.days_to_win())
  @saved.change(
    it => it.fewest_days[level.name] = min(days, it.fewest_days.get(level.name) else days)
  )
}

pub fn first_unwon() -> Level {
  Level.all.first_where(level => stars_in(level) == 0) else Level.three_steeples
}
