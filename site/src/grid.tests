import test_tabs { BrowserTab, css, open_blank_tab, open_tab, wait }
import ./playing { open_at_one, open_game, open_grid, read, wait_until }

with test_tabs

fn focused(tab: BrowserTab) -> Text { tab.name_of(css(":focus")).cut('.').0 }

test "the list keeps the seven, and the grid has all hundred with their stars and the total" {
  tab = open_game()
  tab.click(css("#valleys"))
  expect tab.texts(css("[role=option]"))[6..] == ["☆☆☆ 7. Seven Bells", "More valleys"]
  tab.click("More valleys")
  expect tab.texts(css(".tiles button")) == List.filled_by(100, i => "{i + 1} ☆☆☆")
  expect read(tab, "#total") == "0 of 300" and tab.count(css(".tiles :disabled")) == 0

  tab.store(
    :local,
    "records",
    `{"fewest_days":{"long_meadow":4,"over_the_hill":7,"high_noon":6,"gone":3}}`,
  )
  expect read(tab, "#valley-2, #valley-8, #valley-100, #total")
    == "6 of 300 | 2 ★★☆ | 8 ★☆☆ | 100 ★★★"
  expect tab.name_of(css("#valley-2")) == "2. The Long Meadow, 2 of 3 stars"
}

test "wins that were saved when there were seven valleys are kept, and the page opens at the eighth" {
  tab = open_blank_tab()
  tab.store(
    :local,
    "records",
    `{"fewest_days":{"three_steeples":3,"long_meadow":3,"three_dales":4,"the_lee":4,"all_hours":5,"night_bell":4,"seven_bells":4}}`,
  )
  tab.visit("/")
  expect read(tab, "#valleys") == "8. Over the Hill"
  open_grid(tab)
  expect read(tab, "#total") == "21 of 300" and focused(tab) == "8"
}

test "the grid pauses the week, and valley 42 can be chosen by the keys alone" {
  set_time_limit(120s)
  tab = open_at_one()
  open_grid(tab)
  for key in ["p", "h"] { tab.press(key) }
  wait(30s)
  tab.press("escape")
  wait(2s)
  expect read(tab, "#day, #time, #rope") == "Monday | 01:00 | Ring the bell"
  expect tab.is_visible("Resume") and tab.is_focused(css("#valleys"))

  for key in "enter end enter down down down down right".words() { tab.press(key) }
  tab.press(each("enter", "space"))
  for _ in 0..2 {
    wait(2s)
    expect read(tab, "#valleys, #time") == "42. Long Shadows | 00:00"
      and tab.address() == "/?valley=42"
    expect tab.is_visible("Start the week") and tab.count(css("dialog")) == 0
    tab.reload()
  }
}

test "the arrows follow the rows as they're drawn, and stop at the edges" {
  (width, below) = each((639, "6"), (640, "11"))
  tab = open_game()
  tab.resize(width, 600)
  open_grid(tab)
  expect tab.bounding_box(css("#valley-{below}")).x == tab.bounding_box(css("#valley-1")).x
  for (key, number) in [
    ("up", "1"), ("left", "1"), ("down", below), ("end", "100"), ("down", "100"), ("right", "100"),
    ("left", "99"), ("home", "1"), ("tab", "2"),
  ] {
    tab.press(key)
    expect (key, focused(tab)) == (key, number)
  }
}

test "typing a number goes to that valley" {
  tab = open_game()
  open_grid(tab)
  for (keys, number) in [
    ("4 2", "42"), ("1 1", "11"), ("7", "7"), ("1 0 0", "100"), ("0", "100"), ("5 5 3", "3"),
  ] {
    for key in keys.words() { tab.press(key) }
    expect focused(tab) == number
    wait(1s)
  }
}

test "choosing the valley that's being played keeps its week, and Space then rings" {
  tab = open_at_one()
  open_grid(tab)
  tab.click(css("#valley-1"))
  expect read(tab, "#time") == "01:00" and tab.is_visible("Resume")
  tab.press("space")
  expect read(tab, "#rope") == "Rung today at 01:00"
  wait_until(tab, 120)
}

test "on a phone the grid fits, with tiles that a finger can hit and the total in sight" {
  tab = open_blank_tab()
  tab.add_touch_screen()
  tab.resize(320, 568)
  tab.visit("/?valley=100")
  tab.tap(css("#valleys"))
  tab.tap("More valleys")
  wait(1s)
  for part in ["dialog", "#total", "dialog header button", "#valley-100"] {
    it = tab.bounding_box(css(part))
    expect 0.0 <= it.x <= 320.0 - it.width and 0.0 <= it.y <= 568.0 - it.height
  }

  expect tab.bounding_boxes(css(".tiles button")).all(it => min(it.width, it.height) >= 44.0)
  expect not tab.overflows_horizontally(css("dialog, .tiles, .tiles button"))
  tab.tap(css("#valley-42"))
  expect read(tab, "#valleys") == "42. Long Shadows"
}
