// When Is Noon: ring one bell a day, to bring a valley's clocks together.
import ./chart_view { Chart }
import ./chimes { Speaker, WebAudio }
import ./controls { Pacing, Readings, Rope }
import ./dial_view { Dial }
import ./focus
import ./game
import ./kept
import ./keyboard
import ./map_view { ValleyMap }
import ./notices { Invitation, Result, Welcome }
import ./outlook { Outlook }
import ./pace
import ./paint/shapes { CanvasText, Lettering }
import ./picker { ValleyPicker }
import ./records
import ./rules/play { Play }
import ./session
import ./toolbar { Toolbar }

with Lettering = CanvasText {}, Speaker = WebAudio {}

// These cover every handler and task. Each way of changing the week has just one door.
claim never uses Play.ring except [game.ring]
claim never uses Play.tick except [game.pass_minute]
claim never uses Play.new except [game.begin_afresh, session.first_play]
claim never uses Play.from_bookmark except [session.open_bookmark]
claim never uses session.open_bookmark except [kept.bring_back]

// Only the player's own controls spend a ring or give up a week, and time passing does neither.
claim never uses game.ring except [Rope, map_view.Tower, keyboard.press]
claim never uses game.begin_afresh except [Toolbar, Result]

// The kept week takes the place of the page's own only when the player comes back to it.
claim never uses kept.bring_back except [kept.follow_the_page, game.begin_or_bring_back]

// Time passes only with the frames, or by a step that the player asks for.
claim never uses game.pass_minute except [game.keep_time, game.step]
claim never uses game.step except [Pacing, keyboard.press]

// The pace changes only with the game's moves and minutes, and as a week is kept or brought back.
claim never uses pace.wait_to_start except [game.begin_afresh]
claim never uses pace.run except [game.start_or_pause, game.ring]
claim never uses pace.toggle_hurry except [game.toggle_hurry]

claim never uses pace.pause except [
  game.start_or_pause,
  game.step,
  kept.pause_and_keep,
  kept.bring_back,
]

claim never uses pace.after_minute except [game.pass_minute]

// Only a week that's played to its end here can change the stars.
claim never uses records.add_win except [game.pass_minute]

view Page() {
  <div
    class="page dark"
    on.keydown={_ = keyboard.press(event)}
    on.mousedown={focus.note_mousedown(event)}
  >
    <Toolbar/>
    <main>
      <ValleyMap/>
      <section class="panel belfry" aria-label="Your belfry">
        <Welcome/>
        <Readings/>
        <Dial/>
        if game.is_over {
          <Result/>
        } else {
          <Outlook/>
          <Rope/>
          <Pacing/>
          <p class="hint">{game.level.hint()}</p>
        }
      </section>
      <Chart/>
      if pace.state == :waiting { <Invitation/> }
    </main>
  </div>
}
