// When Is Noon: ring one bell a day, to bring a valley's clocks together.
import ./chart_view { Chart }
import ./chimes { Speaker, WebAudio }
import ./controls { Pacing, Readings, Rope }
import ./dial_view { Dial }
import ./focus
import ./game
import ./kept
import ./keyboard
import ./map_view { ValleyMap }
import ./notices { Invitation, Result, Welcome }
import ./outlook { Outlook }
import ./pace
import ./paint/shapes { CanvasText, Lettering }
import ./picker { ValleyPicker }
import ./records
import ./rules/levels
import ./rules/play { Play }
import ./session
import ./toolbar { Toolbar }

with Lettering = CanvasText {}, Speaker = WebAudio {}

// These cover every handler and task. Each way of changing the week has just one door.
claim never uses Play.ring except [game.ring]
claim never uses Play.tick except [game.pass_minute]
claim never uses Play.new except [game.visit, session.first_play]
claim never uses Play.resume except [kept.bring_back]
claim never uses kept.take_up except [session.resume]
claim never uses session.resume except [game.come_back]

// Only the player's own controls spend a ring or give up a week, and time passing does neither.
claim never uses game.ring except [Rope, map_view.Tower, keyboard.press]
claim never uses game.visit except [Toolbar, Result]

// The kept week takes the place of the page's own only when the player comes back to it.
claim never uses game.come_back except [game.follow_the_page, game.go_to]

// Time passes only with the frames, or by a step that the player asks for.
claim never uses game.pass_minute except [game.keep_time, game.step]
claim never uses game.step except [Pacing, keyboard.press]

// The pace changes only through the game's moves.
claim never uses pace.wait_to_start except [game.visit]
claim never uses pace.run except [game.start_or_pause, game.ring]
claim never uses pace.toggle_hurry except [game.toggle_hurry]
claim never uses pace.pause except [game.start_or_pause, game.pause, game.step, game.come_back]
claim never uses pace.after_minute except [game.pass_minute]

// Only a week that's played to its end here can change the stars.
claim never uses records.add_win except [game.pass_minute]

view Page() {
  <div
    class="page dark"
    on.keydown={_ = keyboard.press(event)}
    on.mousedown={focus.note_mousedown(event)}
  >
    <Toolbar/>
    <main>
      <ValleyMap/>
      <section class="panel belfry" aria-label="Your belfry">
        <Welcome/>
        <Readings/>
        <Dial/>
        if game.is_over {
          <Result/>
        } else {
          <Outlook/>
          <Rope/>
          <Pacing/>
          <p class="hint">{levels.hint(game.level)}</p>
        }
      </section>
      <Chart/>
      if pace.state == :waiting { <Invitation/> }
    </main>
  </div>
}
