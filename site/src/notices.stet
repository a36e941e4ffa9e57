// What the player is told before a week.
import icons { Icon }
import ./game
import ./rules/week { close_enough }

fn start() {
  game.start_or_pause()
  Window.focus("rope")
}

pub view Invitation() {
  <section class="notice" aria-label="The aim">
    <p>
      <strong>"Every village keeps its own noon."</strong>
      " You get one ring a day. Bring the noons within {close_enough} minutes of each other by Sunday night."
    </p>
    <button class="primary" autofocus on.click={start()}>
      <Icon name={icons.play}/>"Start the week"
    </button>
  </section>
}
