import test_tabs { css, open_blank_tab }
import ./playing { open_game, read, start_week, visit_valley, wait_until, window_widths }
import ./rules/levels { Level }

with test_tabs

test "par shows before and during a week, with the best of that valley alone" {
  tab = open_game()
  expect read(tab, "#par") == "Par 3"
  tab.store(:local, "records", `{"fewest_days":{"three_steeples":5}}`)
  expect read(tab, "#par") == "Par 3 · Best 5 days"
  start_week(tab)
  wait_until(tab, 60)
  expect read(tab, "#par") == "Par 3 · Best 5 days"
  visit_valley(tab, "All Hours")
  expect read(tab, "#par") == "Par 5"
}

test "a first win doesn't move the map by adding its best, at any width" {
  set_time_limit(120s)
  tab = open_game()
  visit_valley(tab, "The Long Meadow")
  tops = [`{}`, `{"fewest_days":{"long_meadow":5}}`].map(saved => {
    tab.store(:local, "records", saved)
    window_widths.filter(it => it <= 760).map(width => {
      tab.resize(width, 800)
      expect not tab.overflows_horizontally(css("html"))
      tab.bounding_box(css(".map")).y
    })
  })

  expect tops[0] == tops[1]
}

test "the longest titles leave the tools on the valley's own row, on the smallest phone" {
  set_time_limit(120s)
  tab = open_blank_tab()
  tab.add_touch_screen()
  tab.resize(320, 640)
  for level in Level.all.sorted_by(it => -"{it.number()}{it.title}".size)[..10] {
    tab.visit("/?valley={level.number()}")
    (picker, last_tool) = (tab.bounding_box(css("#valleys")), tab.bounding_box("How to play"))
    expect (level, last_tool.y < picker.y + picker.height) == (level, true)
  }
}
