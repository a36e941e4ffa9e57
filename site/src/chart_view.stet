// The chart of the week, with a line of its log under each day. A close-up sets the log apart.
import browser
import icons { Icon }
import ./easel { keep_painted }
import ./game
import ./paint/chart
import ./rules/drift
import ./rules/week { day_of, days_per_week }
import ./words { clock_time, day_names, duration }

pub view Chart() {
  var is_close_up = false

  <section class="panel drift" class.close-up={@is_close_up} aria-label="The week's drift">
    <header>
      <h2>"When each village strikes noon"</h2>
      if game.current.can_ring() { <p>"Dotted: if you ring now"</p> }
      // It's a button and not a checkbox, so that Space and Enter treat it as they do the others.
      <button
        class="plain"
        role="switch"
        aria-checked={@is_close_up}
        on.click={@is_close_up = not @is_close_up}
      >
        <i></i>"Close-up"
      </button>
    </header>
    <canvas
      id="chart"
      key={@is_close_up}
      role="img"
      aria-label={
        if @is_close_up {
          "A line for each village's noon yesterday and today, with a 30-minute band"
        } else {
          "A line for each village's noon through the week"
        }
      }
      on.mount={
        await keep_painted(element, pen => chart.paint(pen, game.current, game.ahead, @is_close_up))
      }
    ></canvas>
    if @is_close_up { <CloseUpAxis/> }
    <ol class="days" aria-label="Days' log">
      for day in 0..days_per_week { <Day day={day}/> }
    </ol>
  </section>
}

// The names aren't on the canvas, where dotted lines that run off its foot would cross them.
view CloseUpAxis() {
  live days = drift.close_up_days(game.current)

  <div class="axis">
    for day in @days.0..=@days.1 { <b>{day_names[day]}</b> }
  </div>
}

view Day(day: Int) {
  live spread = game.current.nightly_spreads.get(day)

  <li class.today={not game.is_over and day == day_of(game.current.now)}>
    <b>{day_names[day][..3]}</b>
    if game.current.ring_on(day) is some(time) {
      <span class="rung"><Icon name={icons.bell}/>{clock_time(time)}</span>
    } else if @spread is not none {
      <span>"silent"</span>
    }
    if @spread is some(spread) {
      <span class="spread">{duration(spread)}<span>" apart"</span></span>
    }
  </li>
}
