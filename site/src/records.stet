// The player's best week in each valley, which the browser keeps.
import json { Json }
import storage
import ./rules/levels { Level }
import ./rules/play { Play }

data Records { fewest_days: Map<Text, Int> = Map() }
Records is Json

fn Records.keep_best(edit self, valley: Str, days: Int) {
  claim @fewest_days.get(valley) is some(best)
    and best <= days
    and (best == days or (old @fewest_days).get(valley) == best)

  // No win is ever lost, or replaced by a slower one.
  claim every name, before in old @fewest_days {
    @fewest_days.get(name) is some(after)
      and after <= before
      and (name == valley or after == before)
  }

  claim every name, _ in @fewest_days { name == valley or (old @fewest_days).has(name) }

  @fewest_days[valley] = min(days, @fewest_days.get(valley) else days)
}

live saved = storage.slot("records", Records {})

pub fn best_in(level: Level) -> Int? { @saved.value.fewest_days.get(level.name) }

pub fn stars_in(level: Level) -> Int {
  days = best_in(level) else return 0
  level.stars(days)
}

pub fn add_win(won: Play) {
  proved require won.week.outcome == :together and not won.is_watched

  (level, days) = (won.level, won.days_to_win())
  @saved.change(it => it.keep_best(level.name, days))
}

pub fn first_unwon() -> Level {
  Level.all.first_where(level => stars_in(level) == 0) else Level.three_steeples
}
