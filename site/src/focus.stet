// How the focus came to a button, which decides whether Space presses it or rings.
import browser

// The button that was last clicked or tapped, unless Tab has been pressed since. What's done in the
// help or the list doesn't count, so closing one leaves its button as it was.
var clicked: Element? = none

// A mousedown is what moves the focus. A tap sends one too, and a finger that scrolls doesn't.
pub fn note_mousedown(event: PointerEvent) {
  target = browser.event_of(event.handle)?.target?.as<Element>() else return
  if target.closest("button:not(dialog *, [role=option])") is some(button) { @clicked = button }
}

pub fn note_tab() { @clicked = none }

// The rope is left out since a button isn't pressed until Space comes up, which may be tomorrow.
pub fn is_on_button_that_takes_space() -> Bool {
  button = document.query_selector("button:focus:not(#rope)") else return false
  not button.is_same_node(@clicked)
}
