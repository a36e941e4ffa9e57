import test_tabs { css, open_tab }
import ./playing { open_at_one, read, visit_valley }

with test_tabs

const message = "There's no such valley"

test "an address with a valley's number opens it, waiting to start" {
  tab = open_tab("/?valley=6")
  expect read(tab, "#valleys, #time") == "6. The Night Bell | 00:00"
  expect tab.is_visible("Start the week") and not tab.is_visible(message)
}

test "a valley's number may begin with zeros" {
  tab = open_tab("/?valley=007")
  expect read(tab, "#valleys") == "7. Seven Bells" and not tab.is_visible(message)
}

test "any other value opens the first unwon valley, and says that there's no such valley" {
  set_time_limit(120s)
  tab = open_tab("/")
  expect not tab.is_visible(message) and tab.address() == "/"
  for value in ["0", "101", "4.5", "abc", "", "-1", "%2B6", "%FF", "18446744073709551622"] {
    tab.visit("/?valley={value}")
    expect (value, read(tab, "#valleys"), tab.is_visible(message))
      == (value, "1. Three Steeples", true)
  }

  tab.store(:local, "records", `{"fewest_days":{"three_steeples":7,"three_dales":4}}`)
  tab.reload()
  expect read(tab, "#valleys") == "2. The Long Meadow" and tab.is_visible(message)
  visit_valley(tab, "The Long Meadow")
  expect tab.address() == "/?valley=2" and not tab.is_visible(message)
}

test "going to a valley puts it in the address, and adds nothing to the history" {
  set_time_limit(120s)
  tab = open_tab("/?valley=4")
  tab.visit("/?from=home")
  visit_valley(tab, "Seven Bells")
  visit_valley(tab, "All Hours")
  expect tab.address() == "/?valley=5&from=home"
  tab.reload()
  expect read(tab, "#valleys") == "5. All Hours"
  tab.back()
  expect tab.address() == "/?valley=4"
}

test "choosing the valley that's being played puts it in the address, and keeps the week" {
  tab = open_at_one()
  visit_valley(tab, "Three Steeples")
  expect tab.address() == "/?valley=1" and read(tab, "#time") == "01:00"
  expect tab.is_focused(css("#valleys"))
}

test "with no number, the page opens Three Steeples once all hundred are won" {
  wins = Level.all.map(it => "\"{it.name}\":7")
  tab = open_tab("/")
  for (count, opened) in [(99, "100. High Noon"), (100, "1. Three Steeples")] {
    tab.store(:local, "records", "\{\"fewest_days\":\{{wins[..count].join(",")}}}")
    tab.reload()
    expect read(tab, "#valleys") == opened
  }
}
