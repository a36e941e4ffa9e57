// The list of valleys.
import widgets/menus
import ./game
import ./keyboard
import ./records
import ./rules/levels { Level }

// The button opens its list at any letter, even one that's meant for the game.
fn offer_to_game(event: KeyEvent) {
  if not keyboard.press(event) { return }
  menus.close_menu()
  event.stop_propagation()
}

pub view ValleyPicker() {
  <menus.Select id="valleys" popup_label="Valleys" on.keydown={offer_to_game(event)}>
    view label() { "{Int(game.level) + 1}. {game.level.title}" }
    <KeepPaused/>
    for level in Level.all {
      <menus.Option
        selected={level == game.level}
        on.click={if level != game.level { game.visit(level) }}
      >
        <Stars count={records.stars_in(level)}/>
        "{Int(level) + 1}. {level.title}"
      </menus.Option>
    }
  </menus.Select>
}

// The list says nothing when it opens, but its contents are only drawn while it's open.
view KeepPaused() {
  task pause {
    // The list stays open if a screen reader moves the focus to a control that resumes the week.
    restart on game.pace

    game.pause()
  }
}

pub view Stars(count: Int) {
  <span class="stars" role="img" aria-label="{count} of 3 stars">
    {"★".repeat(count)}<span>{"☆".repeat(3 - count)}</span>
  </span>
}
