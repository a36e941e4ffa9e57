// Keeps a canvas in step with the game.
import browser
import ./game
import ./paint/shapes { Pen, fit_to_screen }

// This changes whenever a picture would, so a paused game paints nothing.
live edition = (game.level, game.current.now, game.current.rings(), game.festival_minutes)

pub fn keep_painted(canvas: HTMLCanvasElement, paint: fn(Pen)) {
  pen = canvas.get_context("2d") else return
  loop {
    painted = @edition
    _ = fit_to_screen(canvas)
    paint(pen)
    while painted == @edition and not fit_to_screen(canvas) { _ = await Window.next_frame() }
  }
}
