// What the player is told before a week, on coming back to it, and after it.
import icons { Icon }
import ./address
import ./game
import ./kept
import ./pace
import ./rules/week { close_enough }
import ./stars { Stars }
import ./words { clock_time, duration }

fn start() {
  // A reload at an address that names no valley wouldn't bring this week back.
  if address.names_no_valley { address.show(game.level) }
  game.start_or_pause()
  Window.focus("rope")
}

fn show_how() {
  game.begin_afresh(game.level, is_watched: true)
  start()
}

pub view Invitation() {
  <section class="invitation" aria-label="The aim">
    if address.names_no_valley { <p class="lost" role="alert">"There's no such valley"</p> }
    <p>
      <strong>"Every village keeps its own noon."</strong>
      " You get one ring a day. Bring the noons within {close_enough} minutes of each other by Sunday night."
      " Ring when the dial's hollow circles draw close."
    </p>
    <button class="primary" autofocus on.click={start()}>
      <Icon name={icons.play}/>"Start the week"
    </button>
  </section>
}

pub view Welcome() {
  if kept.is_just_back and pace.state == :paused {
    <p class="welcome" role="status">"Your week was kept"</p>
  }
}

pub view Result() {
  live spread = duration(game.current.spread())

  <section class="result" role="alert">
    match game.days_to_win {
      some(days) if game.is_watching => {
        <p>
          <strong>"That's how."</strong>
          "Ringing at {game.level.way().map(clock_time).join(", ")} brought the noons within {@spread} of"
          " each other in {days} days."
        </p>
        <button class="primary" on.click={game.begin_afresh(game.level)}>"Your turn"</button>
      }
      some(days) => {
        <p>
          <strong>"The valley agrees. " <Stars count={game.level.stars(days)}/></strong>
          "The noons came within {@spread} of each other in {days} days. Par is {game.level.par}."
        </p>
        <footer class="row">
          <button on.click={game.begin_afresh(game.level)}>"Play again"</button>
          if days > game.level.par { <button on.click={show_how()}>"Show me how"</button> }
          if game.level.next() is some(next) {
            <button class="primary" on.click={game.begin_or_bring_back(next)}>"Next valley"</button>
          }
        </footer>
      }
      none => {
        <p>
          <strong>"Still arguing."</strong>
          "The week ended with the noons {@spread} apart, and they had to be within {close_enough}m."
        </p>
        <footer class="row">
          <button on.click={show_how()}>"Show me how"</button>
          <button class="primary" on.click={game.begin_afresh(game.level)}>"Try again"</button>
        </footer>
      }
    }
  </section>
}
