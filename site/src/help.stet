// How to play, and who hears whom in this valley.
import fields
import extra/data_table
import widgets/dialog
import widgets/shortcuts
import ./game
import ./keyboard
import ./rules/valley { Valley, Village }
import ./rules/week { close_enough }
import ./words { duration }

pub data Earshot { village: Text, delay: Text, neighbors: Text }
pub Earshot is fields.Fields

fn earshot_of(valley: Valley, village: Village) -> Earshot {
  heard = valley.villages.filter(other => valley.carries(other.place, village.place))
  Earshot {
    village: village.name,
    delay: valley.delay(valley.tower, village.place).map(duration) else "never",
    neighbors: if heard.is_empty() { "nobody" } else { heard.map(other => other.name).join(", ") },
  }
}

pub view Help(on.close) {
  <dialog.Dialog aria-label="How to play" class="help" on.close={on.close()}>
    <header class="row">
      <h2>"How to play"</h2>
      <button class="primary end" on.click={on.close()}>"Close"</button>
    </header>
    <div class="columns">
      <Rules/>
      <div class="stack">
        <EarshotTable valley={game.current.valley}/>
        <shortcuts.Sheet class="wide-only" commands={keyboard.commands}/>
      </div>
    </div>
  </dialog.Dialog>
}

view Rules() {
  <div class="stack">
    <p>
      <b>"Bring the noons together."</b>
      " They're measured each midnight, and you win once they're all within {close_enough} minutes."
      " You have seven days, and one ring in each. A ring that you don't use is gone."
    </p>
    <p>
      <b>"Sound is slow."</b>
      " A keeper does nothing until a ring arrives, and none crosses a ridge. Dotted lines on the"
      " map join the bells that are in earshot."
    </p>
    <p>
      <b>"Midnight doesn't wait."</b>
      " Sound that's still on its way at midnight doesn't count that night. It's heard the next"
      " morning, and never heard if the week has ended."
    </p>
    <p>
      <b>"Every bell sounds like noon."</b>
      " So the keeper moves the hands toward the nearer noon: halfway for your great bell, and a"
      " quarter of the way for another village's. From six in the evening to six in the morning, by"
      " their own clock, keepers are drowsy and move them less. At midnight they don't stir."
    </p>
    <p>
      <b>"Aim by the dial."</b>
      " Its diamonds show when your sound would land. Ring when the hollow circles line up."
    </p>
    <p>
      <b>"Plan the week."</b>
      " The best ring for tonight isn't always best for the week. After a lost week, or a win slower"
      " than par, “Show me how” plays one that wins in par. It rings by itself, and you can pause, step"
      " or hurry it. Watching earns no stars and saves nothing, so note its times and take your turn."
    </p>
    <p>
      <b>"Your week is kept."</b>
      " Reload or leave, and this browser brings it back paused. It keeps just one, and forgets it"
      " when you start over, choose another valley or finish the week. A week also pauses when its"
      " page goes out of view."
    </p>
  </div>
}

view EarshotTable(valley: Valley) {
  live rows = valley.villages.map(village => earshot_of(valley, village))
  live columns = [
    data_table.column("village", "Village", sortable: false),
    data_table.column("delay", "Hears you", sortable: false),
    data_table.column("neighbors", "Hears the bells of", sortable: false),
  ]
  live table = data_table.table(@rows, row => row.village, @columns)

  <data_table.Table table={@table} label="Who hears whom" cards={false}/>
}
