import ./kept
import ./pace

// Holds the week paused for as long as it's drawn, so it goes inside whatever opens over the game.
pub view KeepPaused() {
  task pause {
    // The list stays open if a screen reader moves the focus to a control that resumes the week.
    restart on pace.state

    kept.pause_and_keep()
  }
}
