// The grid of all the valleys.
import widgets/dialog
import widgets/list_keys
import ./game
import ./keep_paused { KeepPaused }
import ./records
import ./rules/levels { Level }
import ./stars { Stars }

// Digits that come closer together than this are one number.
const longest_gap_ms = 1000.0

pub view ValleyGrid(on.choose: Level, on.close) {
  var digits = ""
  var typed_at = 0.0

  fn type_digit(event: KeyEvent) -> Level? {
    goes_on = event.time_stamp - @typed_at < longest_gap_ms
      and levels.numbered(@digits + event.key) is not none
    @digits = if goes_on { @digits + event.key } else { event.key }
    @typed_at = event.time_stamp
    levels.numbered(@digits)
  }

  fn move_focus(event: KeyEvent, from: Level) {
    if event.ctrl or event.alt or event.meta { return }
    typed = type_digit(event)
    to = (if typed is none { neighbor(from, event.key) } else { typed }) else return
    event.prevent_default()
    Window.focus("valley-{to.number()}")
  }

  <dialog.Dialog aria-label="All valleys" class="all-valleys" on.close={on.close()}>
    <KeepPaused/>
    <header class="row">
      <h2>"All valleys"</h2>
      <p>
        <span class="stars" role="img" aria-label="Stars:">"★ "</span>
        <span id="total">"{Level.all.sum(records.stars_in)} of {3 * Level.all.size}"</span>
      </p>
      <button class="primary end" on.click={on.close()}>"Close"</button>
    </header>
    <div class="tiles">
      for level in Level.all {
        stars = records.stars_in(level)
        <button
          id="valley-{level.number()}"
          aria-label="{level.number()}. {level.title}, {stars} of 3 stars"
          aria-current={if level == game.level { "true" }}
          title={level.title}
          autofocus={level == game.level}
          on.keydown={move_focus(event, level)}
          on.click={on.choose(level)}
        >
          {level.number()}<Stars count={stars}/>
        </button>
      }
    </div>
  </dialog.Dialog>
}

// Where an arrow, Home or End goes. grid.css has the same numbers of columns.
fn neighbor(from: Level, key: Str) -> Level? {
  columns = if Window.matches_media("(width < 640px)") { 5 } else { 10 }
  match key {
    "ArrowUp" => Level.all.get(Int(from) - columns) else from
    "ArrowDown" => Level.all.get(Int(from) + columns) else from
    else => {
      move = try list_keys.move_for(key, :row)
      Level.all[try list_keys.item_after(move, Int(from), Level.all.size, :stop, _ => true)]
    }
  }
}
