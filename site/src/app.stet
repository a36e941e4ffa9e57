// When Is Noon: ring one bell a day, to bring a valley's clocks together.
import ./map_view { ValleyMap }

view Page() {
  <div class="page dark">
    <header><h1>"When Is Noon"</h1></header>
    <main><ValleyMap level={:three_steeples}/></main>
  </div>
}
