// The list of valleys.
import widgets/menus
import ./address
import ./game
import ./grid { ValleyGrid }
import ./kept
import ./keyboard
import ./pace
import ./records
import ./rules/levels { Level }

// The button opens its list at any letter, even one that's meant for the game.
fn offer_to_game(event: KeyEvent) {
  if not keyboard.press(event) { return }
  menus.close_menu()
  event.stop_propagation()
}

// Choosing the valley that's being played keeps its week.
fn choose(level: Level) {
  if level == game.level { address.show(level) } else { game.begin_or_bring_back(level) }
}

pub view ValleyPicker() {
  var shows_grid = false

  <menus.Select id="valleys" popup_label="Valleys" on.keydown={offer_to_game(event)}>
    view label() { <span>"{game.level.number()}. {game.level.title}"</span> }
    <KeepPaused/>
    for level in Level.all[..levels.drawn_by_hand] {
      <menus.Option selected={level == game.level} on.click={choose(level)}>
        <Stars count={records.stars_in(level)}/>
        "{level.number()}. {level.title}"
      </menus.Option>
    }
    <menus.Option
      selected={game.level.number() > levels.drawn_by_hand}
      on.click={@shows_grid = true}
    >
      "More valleys"
    </menus.Option>
  </menus.Select>
  if @shows_grid {
    <ValleyGrid
      on.choose={
        @shows_grid = false
        choose(value)
      }
      on.close={@shows_grid = false}
    />
  }
}

// The list says nothing when it opens, but its contents are only drawn while it's open.
pub view KeepPaused() {
  task pause {
    // The list stays open if a screen reader moves the focus to a control that resumes the week.
    restart on pace.state

    kept.pause_and_keep()
  }
}

pub view Stars(count: Int) {
  <span class="stars" role="img" aria-label="{count} of 3 stars">
    {"★".repeat(count)}<span>{"☆".repeat(3 - count)}</span>
  </span>
}
