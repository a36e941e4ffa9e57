import test_tabs { BrowserTab, TestColor, css, open_tab }
import ./playing {
  color_on, open_at_one, open_game, read, start_week, visit_valley, wait_until, window_widths,
}
import ./rules/levels { Level }

with test_tabs

fn is_green(color: TestColor) -> Bool { color.g > color.r and color.g > color.b + 15 }

test "mountains stand where the ridge is, and end where it does" {
  tab = open_tab("/")
  for (x, y) in [(530.0, 30.0), (512.0, 95.0), (495.0, 160.0), (505.0, 240.0), (515.0, 320.0)] {
    expect not is_green(color_on(tab, "#scenery", x, y))
  }

  expect is_green(color_on(tab, "#scenery", 517.0, 345.0))
}

test "the map gives each noon, and moves it only after the delay that it shows" {
  tab = open_game()
  expect read(tab, ".delay") == "1h 25m | 1h 26m | 1h 26m"
  start_week(tab)
  wait_until(tab, 480)
  tab.click("Ring the bell")
  wait_until(tab, 555)
  expect read(tab, ".village") == "Alder noon 11:40 | Brook noon 12:50 | Cray noon 17:00"

  // At 09:25 Alder's clock reads 09:45, so it goes half of 135 minutes. Cray's is before six.
  wait_until(tab, 570)
  expect read(tab, ".village") == "Alder noon 10:33 | Brook noon 11:08 | Cray noon 14:47"
  expect read(tab, "#spread") == "4h 14m"
}

test "a village's hand points down at its own midnight, and left six hours later" {
  tab = open_game()
  start_week(tab)
  wait_until(tab, 300)
  expect color_on(tab, "#life", 770.0, 221.0).r < 90
  expect color_on(tab, "#life", 762.0, 213.0).r > 150
  wait_until(tab, 660)
  expect color_on(tab, "#life", 770.0, 221.0).r > 150
  expect color_on(tab, "#life", 762.0, 213.0).r < 90
}

fn is_gold(color: TestColor) -> Bool { color.a > 150 and color.r > 220 and color.b < 130 }

test "a ring is drawn as far as its sound has gone, and not behind a ridge" {
  tab = open_game()
  start_week(tab)
  wait_until(tab, 480)
  tab.click("Ring the bell")
  wait_until(tab, 540)
  expect is_gold(color_on(tab, "#life", 740.0, 440.0))
  expect color_on(tab, "#life", 750.0, 440.0).a == 0

  // Alder strikes at 10:33, so by noon its ring is 348 units out.
  wait_until(tab, 720)
  expect color_on(tab, "#life", 468.0, 519.0).a > 150
  expect color_on(tab, "#life", 533.0, 250.0).a == 0
}

// lettering.tests reads the words, but stops them short of the canvas.
test "a tag is lettered in dark ink on its bell's color" {
  tab = open_game()
  start_week(tab)
  wait_until(tab, 480)
  tab.click("Ring the bell")
  wait_until(tab, 600)
  across = List.filled_by(16, step => color_on(tab, "#life", 290.0 + F64(step), 284.0))
  expect is_gold(color_on(tab, "#life", 278.0, 292.0))
  expect across.any(color => color.a == 255 and color.r < 90)
}

test "a click on the tower rings it" {
  tab = open_at_one()
  tab.click("Your tower")
  expect read(tab, "#rope") == "Rung today at 01:00" and tab.is_disabled("Your tower")
}

// Whether anything is painted just past the middle of the line between two places.
fn is_joined(tab: BrowserTab, from: (F64, F64), to: (F64, F64)) -> Bool {
  (across, down) = (to.0 - from.0, to.1 - from.1)
  shares = List.filled_by(8, step => 0.5 + F64(step) / across.hypot(down))
  shares.any(it => color_on(tab, "#life", from.0 + across * it, from.1 + down * it).a > 0)
}

test "a dotted line joins villages that hear each other, and not those with a ridge between" {
  tab = open_game()
  alder = (190.0, 310.0)
  brook = (320.0, 150.0)
  cray = (770.0, 230.0)
  expect is_joined(tab, alder, brook) and not is_joined(tab, brook, cray)
}

test "Dunstan's name doesn't cover Clement's noon on a phone" {
  tab = open_game()
  tab.resize(360, 640)
  visit_valley(tab, "Seven Bells")
  clement = tab.bounding_box(css(".village", showing: "Clement"))
  expect not clement.overlaps(tab.bounding_box(css(".village", showing: "Dunstan")))
}

fn check_labels(tab: BrowserTab, widths: [Int]) {
  for width in widths {
    tab.resize(width, 800)
    (map, labels) = (tab.bounding_box(css(".map")), tab.bounding_boxes(css(".village, .delay")))
    for i, label in labels {
      is_whole = map.x <= label.x <= map.x + map.width - label.width
        and map.y <= label.y <= map.y + map.height - label.height
      is_clear = not labels[..i].any(other => other.overlaps(label))
      expect (width, i, is_whole, is_clear) == (width, i, true, true)
    }
  }
}

test "every label is whole and clear of the others, in the first seven valleys at every width" {
  set_time_limit(120s)
  tab = open_game()
  visit_valley(tab, Level.all[each(0..7)].title)
  check_labels(tab, window_widths)
}

// Labels cover the most of the map at the narrowest width, and at the first that has the word
// "noon".
test "every label is whole and clear of the others, in each later valley where it's most crowded" {
  set_time_limit(120s)
  check_labels(open_game("/?valley={each(8..=100)}"), [1280, 616, 320])
}
