// The bar along the top of the page.
import icons { Icon }
import widgets/tooltips
import ./chimes
import ./game
import ./help { Help }
import ./kept
import ./picker { ValleyPicker }
import ./records

pub view Toolbar() {
  var shows_help = false

  fn open_help() {
    kept.pause_and_keep()
    @shows_help = true
  }

  <header>
    <div class="masthead">
      <h1>"When Is Noon"</h1>
      <p id="par">
        "Par {game.level.par}"
        if records.best_in(game.level) is some(days) { " · Best {days.with_noun("day", "days")}" }
      </p>
    </div>
    <ValleyPicker/>
    <Tool label="Start over" on.click={game.begin_afresh(game.level)}>
      <Icon name={icons.rotate_ccw}/>
    </Tool>
    <Tool label={if chimes.is_muted { "Unmute" } else { "Mute" }} on.click={chimes.toggle()}>
      <Icon name={if chimes.is_muted { icons.volume_x } else { icons.volume_2 }}/>
    </Tool>
    <Tool label="How to play" on.click={open_help()}>
      <Icon name={icons.circle_question_mark}/>
    </Tool>
    if @shows_help { <Help on.close={@shows_help = false}/> }
    <tooltips.Tooltips/>
  </header>
}

view Tool(label: Str, children: view(), ...button) {
  <button class="ghost icon" aria-label={label} data-tip={label} ...>children()</button>
}
