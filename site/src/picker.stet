// The list of valleys.
import browser
import widgets/menus
import ./address
import ./game
import ./grid { ValleyGrid }
import ./keep_paused { KeepPaused }
import ./keyboard
import ./records
import ./rules/levels { Level }
import ./stars { Stars }

// The list says nothing when it opens or closes, but its options are only in the page while it's
// open.
var last_option: Element? = none

// The open list has its own uses for Space and for letters, so the game mustn't hear them.
fn keep_from_game(event: KeyEvent) {
  if @last_option is some(option) and option.is_connected { event.stop_propagation() }
}

// The button opens its list at any letter, even one that's meant for the game.
fn offer_to_game(event: KeyEvent) {
  if not keyboard.press(event) { return }
  menus.close_menu()
  event.stop_propagation()
}

// Choosing the valley that's being played keeps its week.
fn choose(level: Level) {
  if level == game.level { address.show(level) } else { game.begin_or_bring_back(level) }
}

pub view ValleyPicker() {
  var shows_grid = false

  <div class="picker" on.keydown={keep_from_game(event)}>
    <menus.Select id="valleys" popup_label="Valleys" on.keydown={offer_to_game(event)}>
      view label() { <span>"{game.level.number()}. {game.level.title}"</span> }
      <KeepPaused/>
      for level in Level.all[..levels.drawn_by_hand] {
        <menus.Option selected={level == game.level} on.click={choose(level)}>
          <Stars count={records.stars_in(level)}/>
          "{level.number()}. {level.title}"
        </menus.Option>
      }
      <menus.Option
        selected={game.level.number() > levels.drawn_by_hand}
        on.mount={@last_option = element}
        on.click={@shows_grid = true}
      >
        "More valleys"
      </menus.Option>
    </menus.Select>
    if @shows_grid {
      <ValleyGrid
        on.choose={
          @shows_grid = false
          choose(value)
        }
        on.close={@shows_grid = false}
      />
    }
  </div>
}
