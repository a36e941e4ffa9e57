import test_tabs { css, wait }
import ./playing { open_game, read, start_week }

with test_tabs

test "the map and the bell are both in sight, on a phone and on a small laptop" {
  (width, height) = each((360, 640), (1366, 650))
  tab = open_game()
  tab.resize(width, height)
  start_week(tab)
  rope = tab.bounding_box(css("#rope"))
  expect tab.bounding_box(css("#life")).y >= 0.0 and rope.y + rope.height <= F64(height)
  expect not tab.overflows_horizontally(css("html"))
}

test "a double click on Start doesn't spend Monday's ring, though the rope is under it on a phone" {
  tab = open_game()
  tab.resize(390, 800)
  button = tab.bounding_box("Start the week")
  tab.point_at("Start the week", button.width / 2.0, 2.0)
  tab.double_click("Start the week")
  wait(1s)
  expect read(tab, "#rope") == "Ring the bell" and read(tab, "#time") != "00:00"
}

test "no mix of clicks, keys and reloads breaks the page" {
  set_time_limit(120s)
  open_game().run_random_steps(40)
}

test "a window that's been resized is laid out just as one that opened at that size" {
  set_time_limit(120s)
  sizes = [(360, 740), (740, 360), (1024, 1300), (1366, 650)]
  (width, height) = sizes[each(0..sizes.size)]
  parts = css("canvas, .panel")
  tab = open_game()
  tab.resize(width, height)
  tab.reload()
  wait(1s)
  at_first = tab.bounding_boxes(parts).map(it => (it.width, it.height))
  for (other_width, other_height) in sizes {
    tab.resize(other_width, other_height)
    wait(1s)
    tab.resize(width, height)
    wait(1s)
    expect tab.bounding_boxes(parts).map(it => (it.width, it.height)) == at_first
  }
}
