// The map of the valley.
import browser
import ./paint/pen { fit_to_screen }
import ./paint/scenery
import ./rules/levels { Level }

pub view ValleyMap(level: Level) {
  <div class="map" key={level}>
    <canvas id="scenery" aria-hidden="true" on.mount={await show_scenery(element, level)}></canvas>
  </div>
}

fn show_scenery(canvas: HTMLCanvasElement, level: Level) {
  pen = canvas.get_context("2d") else return
  loop {
    if fit_to_screen(canvas) { scenery.paint(pen, level.valley()) }
    _ = await Window.next_frame()
  }
}
