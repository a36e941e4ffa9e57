// When Is Noon: ring one bell a day, to bring a valley's clocks together.
import ./chart_view { Chart }
import ./controls { Pacing, Readings, Rope }
import ./dial_view { Dial }
import ./game
import ./keyboard
import ./map_view { ValleyMap }
import ./notices { Invitation, Result }
import ./outlook { Outlook }
import ./picker { ValleyPicker }
import ./rules/levels
import ./toolbar { Toolbar }

view Page() {
  <div class="page dark" on.keydown={keyboard.press(event)}>
    <Toolbar/>
    <main>
      <ValleyMap/>
      <section class="panel belfry" aria-label="Your belfry">
        <Readings/>
        <Dial/>
        if game.is_over {
          <Result/>
        } else {
          <Outlook/>
          <Rope/>
          <Pacing/>
          <p class="hint">{levels.hint(game.level)}</p>
        }
      </section>
      <Chart/>
      if game.pace == :waiting { <Invitation/> }
    </main>
  </div>
}
