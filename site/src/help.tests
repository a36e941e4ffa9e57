import test_tabs { css, wait }
import ./playing { open_at_one, open_game, read, visit_valley }

with test_tabs

test "the help says who hears whom" {
  tab = open_game()
  visit_valley(tab, "In the Lee")
  tab.click("How to play")
  expect read(tab, "tbody tr")
    == "Ashcombe never Bramble | Bramble 1h 41m Ashcombe | Clover 1h 40m Dimity | Dimity 1h 43m Clover"
  tab.click("Close")
  expect tab.is_visible("Start the week")
}

test "the help follows the valley that's chosen, and says when a village hears nobody" {
  tab = open_game("/?valley=007")
  visit_valley(tab, "Three Steeples")
  tab.click("How to play")
  expect read(tab, "tbody tr") == "Alder 1h 25m Brook | Brook 1h 26m Alder | Cray 1h 26m nobody"
}

test "the help says what midnight does to a late ring" {
  tab = open_game()
  tab.click("How to play")
  expect tab.texts(css("dialog p", showing: "Midnight")) == [
    "Midnight doesn't wait. Sound that's still on its way at midnight doesn't count that night. "
      + "It's heard the next morning, and never heard if the week has ended.",
  ]
}

test "the help explains Show me how, and that tonight's best ring may not be the week's" {
  tab = open_game()
  tab.click("How to play")
  for words in [
    "The best ring for tonight isn't always best for the week.",
    "“Show me how” plays one that wins in par.",
    "Watching earns no stars and saves nothing",
  ] {
    expect tab.has_text(css("dialog"), words)
  }
}

test "reading the help costs no time" {
  tab = open_at_one()
  tab.click("How to play")
  tab.press("h")
  wait(5s)
  tab.press("escape")
  expect read(tab, "#time") == "01:00" and tab.is_visible("Resume")
}

test "the help says that a week is kept" {
  tab = open_game()
  tab.click("How to play")
  expect tab.has_text(css("dialog"), "Your week is kept. Reload or leave, and this browser brings")
}
