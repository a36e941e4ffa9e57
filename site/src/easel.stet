// Keeps a canvas in step with the game.
import browser
import ./celebration
import ./game
import ./paint/shapes { Pen, fit_to_screen }

// This changes whenever a picture would, so a paused game paints nothing.
live edition = (game.level, game.current.now, game.current.rings(), celebration.minutes)

// A browser that resets its graphics gives each canvas back blank.
var resets = 0

// A still picture doesn't follow the game, and is only painted again when it's been wiped.
pub fn keep_painted(canvas: HTMLCanvasElement, paint: fn(Pen), is_still: Bool = false) {
  pen = canvas.get_context("2d") else return
  canvas.on_contextrestored(_ => @resets += 1)
  loop {
    (painted, resets_then) = (@edition, @resets)
    _ = fit_to_screen(canvas)
    paint(pen)
    while (is_still or painted == @edition)
        and resets_then == @resets
        and not fit_to_screen(canvas) {
      _ = await Window.next_frame()
    }
  }
}
