import browser
import ./easel { keep_painted }
import ./game
import ./paint/dial

pub view Dial() {
  <figure>
    <canvas
      id="dial"
      role="img"
      aria-label="The villages' noons on a 24-hour dial"
      on.mount={await keep_painted(element, pen => dial.paint(pen, game.current, game.ahead))}
    ></canvas>
    <figcaption>
      <span><i class="noon"></i>"noon now"</span>
      <span>
        <i class="tonight"></i>if game.current.can_ring() { "if you ring" } else { "by tonight" }
      </span>
      <span><i class="landing"></i>"your ring lands"</span>
    </figcaption>
  </figure>
}
