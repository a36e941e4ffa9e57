// The map of the valley.
import browser
import ./celebration
import ./easel { keep_painted }
import ./game
import ./paint/colors { village_color }
import ./paint/festival
import ./paint/labels
import ./paint/life
import ./paint/shapes { Pen }
import ./paint/scenery
import ./paint/spot { Spot, spot_of, xy }
import ./rules/land
import ./words { clock_time, duration }

pub view ValleyMap() {
  <div class="map" key={game.level}>
    <canvas id="scenery" aria-hidden="true" on.mount={await show_scenery(element)}></canvas>
    <canvas
      id="life"
      role="img"
      aria-label="A map of {game.level.title}"
      on.mount={await keep_painted(element, pen => paint_life(pen))}
    ></canvas>
    <Signposts/>
    <Tower/>
    for i, village in game.current.valley.villages key i {
      <Label class="village" spot={labels.name_spot(village.place)}>
        <b style.color={village_color(i)}>{village.name}</b>
        <span>" noon"</span>
        " {clock_time(game.current.noons[i])}"
      </Label>
    }
  </div>
}

// This is a second bell rope, for whoever reaches for the tower itself.
view Tower() {
  <Label class="tower" spot={spot_of(game.current.valley.tower) - xy(0.0, 20.0)}>
    <button
      class="plain"
      tabindex="-1"
      aria-label="Your tower"
      disabled={not game.can_ring}
      on.click={game.ring()}
    ></button>
  </Label>
}

// Each says how long the tower's sound takes to get to a village.
view Signposts() {
  live valley = game.level.valley()

  for village in @valley.villages key village.name {
    minutes = @valley.delay(@valley.tower, village.place) else continue
    <Label class="delay" spot={labels.delay_spot(@valley.tower, village.place)}>
      {duration(minutes)}
    </Label>
  }
}

view Label(spot: Spot, children: view(), ...div) {
  <div
    class="label"
    style.left="{spot.x * 100.0 / F64(land.width)}%"
    style.top="{spot.y * 100.0 / F64(land.height)}%"
    ...
  >
    children()
  </div>
}

fn paint_life(pen: Pen) {
  life.paint(pen, game.current)
  if celebration.minutes > 0 {
    festival.paint(pen, game.current.valley, celebration.minutes)
  }
}

fn show_scenery(canvas: HTMLCanvasElement) {
  await keep_painted(canvas, pen => scenery.paint(pen, game.current.valley), is_still: true)
}
