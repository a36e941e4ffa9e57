// The figures that the player chooses a moment by.
import ./game
import ./rules/forecast
import ./rules/week { Week, day_of, days_per_week }
import ./words { duration }

// A spread of this many minutes fills its bar.
const full_bar = 1200.0

pub view Outlook() {
  <div class="outlook">
    <p>
      if not game.current.can_ring() or not forecast.lands_after_midnight(game.current) {
        "How far apart they'll be at midnight"
      } else if day_of(game.current.now) == days_per_week - 1 {
        "Some won't hear a ring in time"
      } else {
        "Some won't hear a ring until tomorrow"
      }
    </p>
    if game.ahead.rung is some(rung) {
      <Prospect label="Ring now" tonight={rung} is_main={true}/>
      <Prospect label="Stay silent" tonight={game.ahead.silent} is_main={false}/>
    } else {
      <Prospect label="Tonight" tonight={game.ahead.silent} is_main={true}/>
    }
  </div>
}

view Prospect(label: Str, tonight: Week, is_main: Bool) {
  // The square root gives most of the bar to small spreads, where the game is decided.
  live percent = min((F64(tonight.spread()) / full_bar).sqrt(), 1.0) * 100.0

  <div class="prospect" class.main={is_main} class.wins={tonight.outcome == :together}>
    <span>{label}</span>
    <div class="bar"><div style.width="{@percent}%"></div></div>
    <b>
      if tonight.outcome == :together { "✓ " }
      {duration(tonight.spread())}
    </b>
  </div>
}
