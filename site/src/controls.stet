// The bell rope, and the buttons that start, stop and hurry the week.
import icons { Icon }
import ./game
import ./pace
import ./words { clock_time, day_names, duration }

pub view Readings() {
  live time = if game.is_over { "24:00" } else { clock_time(game.current.now) }

  <dl class="readings">
    <div><dt id="day">{day_names[game.current.today()]}</dt><dd id="time">{@time}</dd></div>
    if game.is_watching {
      <div class="watching"><dt class="sr-only">"This week"</dt><dd>"Watching"</dd></div>
    }
    <div><dt>"Noons apart"</dt><dd id="spread">{duration(game.current.spread())}</dd></div>
  </dl>
}

pub view Rope() {
  live day = game.current.today()

  // A disabled button would drop the focus, so this one only says that it is.
  <button id="rope" class="rope" aria-disabled={not game.can_ring} on.click={game.ring()}>
    <Icon name={icons.bell_ring}/>
    if game.current.ring_on(@day) is some(time) {
      "Rung today at {clock_time(time)}"
    } else if game.is_watching and game.level.way().get(@day) is some(time) {
      "Will ring at {clock_time(time)}"
    } else {
      "Ring the bell"
    }
  </button>
}

pub view Pacing() {
  <div class="pacing" role="group" aria-label="Time">
    <button class="small" disabled={not pace.is_under_way} on.click={game.start_or_pause()}>
      if pace.state == :paused {
        <Icon name={icons.play}/>"Resume"
      } else {
        <Icon name={icons.pause}/>"Pause"
      }
    </button>
    <button class="small" disabled={not pace.is_under_way} on.click={game.step()}>
      <Icon name={icons.step_forward}/>"10 min"
    </button>
    <button
      class="small"
      disabled={not pace.is_under_way}
      aria-pressed={pace.state == :hurrying}
      on.click={game.toggle_hurry()}
    >
      <Icon name={icons.fast_forward}/>"Hurry"
    </button>
  </div>
}
