import test_tabs { css }
import ./playing { open_game, read, start_week, visit_valley, wait_until, window_widths }

with test_tabs

test "par shows before and during a week, with the best of that valley alone" {
  tab = open_game()
  expect read(tab, "#par") == "Par 3"
  tab.store(:local, "records", `{"fewest_days":{"three_steeples":5}}`)
  expect read(tab, "#par") == "Par 3 · Best 5 days"
  start_week(tab)
  wait_until(tab, 60)
  expect read(tab, "#par") == "Par 3 · Best 5 days"
  visit_valley(tab, "All Hours")
  expect read(tab, "#par") == "Par 5"
}

test "a first win doesn't move the map by adding its best, at any width" {
  set_time_limit(120s)
  tab = open_game()
  visit_valley(tab, "The Long Meadow")
  tops = [`{}`, `{"fewest_days":{"long_meadow":5}}`].map(saved => {
    tab.store(:local, "records", saved)
    window_widths.filter(it => it <= 760).map(width => {
      tab.resize(width, 800)
      expect not tab.overflows_horizontally(css("html"))
      tab.bounding_box(css(".map")).y
    })
  })

  expect tops[0] == tops[1]
}
