// Whether Space rings or presses a button, for every button and every way of getting to it.
import test_tabs { BrowserTab, css, open_tab, role, wait }
import ./playing {
  Popup, finish_day, is_open, open_at_one, press_beside, read, start_week, tab_back_to,
}

with test_tabs

test "Space rings even after another button was clicked, and leaves that button alone" {
  tab = open_at_one()
  tab.click("Mute")
  tab.press("space")
  expect read(tab, "#rope") == "Rung today at 01:00" and tab.is_visible("Unmute")
}

test "a pause by the keys doesn't give Space to the button that was clicked" {
  tab = open_at_one()
  tab.click("Mute")
  tab.press("p")
  tab.press("space")
  expect read(tab, "#rope") == "Rung today at 01:00" and tab.is_visible("Unmute")
}

test "Space presses Pause when Tab has reached it, and rings when Shift+Tab has reached the bell" {
  tab = open_at_one()
  tab.press("tab")
  tab.press("space")
  wait(2s)
  expect read(tab, "#time, #rope") == "01:00 | Ring the bell" and tab.is_visible("Resume")
  tab.press("shift+tab")
  tab.press("space")
  expect read(tab, "#rope") == "Rung today at 01:00"
}

test "Space steps ten minutes when Tab has reached that button" {
  tab = open_at_one()
  for key in ["p", "tab", "tab", "space"] { tab.press(key) }
  wait(2s)
  expect read(tab, "#time, #rope") == "01:10 | Ring the bell" and tab.is_visible("Resume")
}

test "Space opens the help when Shift+Tab has reached it, and again once it's been closed" {
  tab = open_at_one()
  for key in ["p", "shift+tab", "space"] { tab.press(key) }
  expect tab.is_visible(role(:button, "Close"))
  tab.press("escape")
  expect not tab.is_visible(role(:button, "Close"))
  tab.press("space")
  expect tab.is_visible(role(:button, "Close")) and read(tab, "#rope") == "Ring the bell"
}

// The buttons that Tab stops at during a week.
const stops = 9
const any_stop = "button:not([tabindex='-1'])"

// Clicks a button, and then goes on from it by Tab or Shift+Tab.
fn tab_from_a_click(browser: Str, key: Str, times: Int) -> BrowserTab {
  tab = open_tab("/", browser: browser)
  tab.set_frame_rate(4)
  start_week(tab)
  tab.click("10 min")
  for _ in 0..times { tab.press(key) }
  tab
}

test "Space does just what Enter does on each button that Tab reaches, even if it's held" {
  set_time_limit(120s)

  // One press takes the focus off the buttons, and the last brings it back to the clicked one.
  (key, times) = (each("tab", "shift+tab"), each(1..=stops + 1))
  (by_space, by_enter) = (tab_from_a_click("a", key, times), tab_from_a_click("b", key, times))
  expect by_space.count(css(any_stop)) == stops
  by_space.key_down("space")
  by_space.key_repeat("space")
  by_space.key_up("space")
  if by_enter.count(css("button:focus")) == 0 { by_enter.focus(css("#rope")) }
  is_on_rope = by_enter.is_focused(css("#rope"))
  by_enter.press("enter")
  expect by_space.screen() == by_enter.screen()
  expect (read(by_space, "#rope") != "Ring the bell") == is_on_rope
}

test "Space rings and does nothing else after a click or a tap, whatever keys came between" {
  set_time_limit(120s)
  target =
    each(".pacing > :nth-child(1)", ".pacing > :nth-child(2)", "header > :nth-child(4)", "h1")
  (is_tap, keys) = (each(false, true), each("", "p h right"))
  tab = open_at_one()

  // This leaves the focus on Pause, so one of the clicks is on a button that Tab had reached.
  tab.press("tab")
  if is_tap { tab.tap(css(target)) } else { tab.click(css(target)) }
  for key in keys.words() { tab.press(key) }
  (time, muting) = (read(tab, "#time"), tab.name_of(css("header > :nth-child(4)")))
  tab.press("space")
  expect read(tab, "#time, #rope") == "{time} | Rung today at {time}" and tab.is_visible("Pause")
  expect tab.name_of(css("header > :nth-child(4)")) == muting
}

type Closing = escape | keys_and_escape | enter | space | click | click_outside

fn close(tab: BrowserTab, popup: Popup, closing: Closing) {
  match closing {
    :escape | :enter | :space => tab.press(closing.name)
    :keys_and_escape => for key in [if popup == :help { "tab" } else { "down" }, "escape"] {
      tab.press(key)
    }
    :click => tab.click(css(popup.closer))
    :click_outside => {
      press_beside(tab, popup)
      tab.pointer_up()
    }
  }
}

test "however the help or the list is closed, its button counts as reached as it was before" {
  set_time_limit(120s)
  (popup, closing) = (Popup.all[each(0..2)], Closing.all[each(0..Closing.all.size)])
  is_clicked = each(false, true)
  tab = open_at_one()
  if is_clicked {
    tab.click(css(popup.button))
  } else {
    tab_back_to(tab, popup.button)
    tab.press("enter")
  }

  wait(1s)
  close(tab, popup, closing)
  expect tab.is_focused(css(popup.button)) and not is_open(tab, popup)
  expect read(tab, "#rope") == "Ring the bell"
  tab.press("space")
  expect (read(tab, "#rope") != "Ring the bell", is_open(tab, popup))
    == (is_clicked, not is_clicked)
}

test "Tab closes the list and goes on to Start over, which Space then presses" {
  tab = open_at_one()
  tab.click(css("#valleys"))
  tab.press("tab")
  tab.press("space")
  expect tab.is_visible("Start the week")
}

test "the valleys' button stays clicked when Shift+Tab closes its list, and through P, H and →" {
  tab = open_at_one()
  tab.click(css("#valleys"))
  for key in ["shift+tab", "h", "right", "p", "p", "space"] { tab.press(key) }
  wait(1s)
  expect read(tab, "#rope") == "Rung today at 01:10"
  expect tab.is_visible("Pause") and not is_open(tab, :list)
}

test "the bell rings as Space goes down, so holding it through midnight doesn't spend the next ring" {
  tab = open_at_one()
  for key in ["tab", "shift+tab"] { tab.press(key) }
  tab.key_down("space")
  wait(24s)
  tab.key_repeat("space")
  tab.key_up("space")
  expect read(tab, "#day, #rope, .rung") == "Tuesday | Ring the bell | 01:00"
}

test "a key that's held through midnight doesn't spend the next ring" {
  key = each("space", "enter")
  tab = open_at_one()
  tab.key_down(key)
  expect read(tab, "#rope") == "Rung today at 01:00"
  finish_day(tab)
  tab.focus(css("#rope"))
  tab.key_repeat(key)
  tab.key_up(key)
  expect read(tab, "#day, #rope") == "Tuesday | Ring the bell"
}
