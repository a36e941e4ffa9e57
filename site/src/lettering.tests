// The words that are painted on the canvases.
import test_tabs { BrowserTab, css, wait }
import ./paint/shapes { Lettering, Pen }
import ./paint/spot { Spot, xy }
import ./playing { open_game, pause_at, run_to, start_between_minutes, start_week, wait_until }

with test_tabs, Lettering = Reader {}

data Caption { text: Text, foot: Spot, font: Text }

shared type Reader { captions: List<Caption> = [] }

Reader is Lettering {
  fn write(edit self, _pen: Pen, text: Str, font: Str, foot: Spot) {
    @captions.push(Caption { text, foot, font })
  }
}

// Each tag since the last time of asking, after the village of Three Steeples that it's beside.
fn Reader.take_tags(edit self) -> List<Text> {
  villages = [("Alder", xy(190.0, 310.0)), ("Brook", xy(320.0, 150.0)), ("Cray", xy(770.0, 230.0))]
  var tags = List<Text>()
  for tag in replace(edit @captions, []).filter(it => it.text.has(' ')) {
    beside = villages.first_where(it => (it.1 - tag.foot).length() < 120.0)
    tags.push("{beside.map(it => it.0) else "nowhere"}: {tag.text}")
  }

  tags
}

// Runs on to a minute, and gives the tags in that minute's frame alone.
fn tags_at(tab: BrowserTab, minute: Int) -> List<Text> {
  run_to(tab, minute - 1)
  _ = Lettering.take_tags()
  run_to(tab, minute)
  Lettering.take_tags()
}

fn ring_at(minute: Int) -> BrowserTab {
  tab = open_game()
  start_between_minutes(tab)
  run_to(tab, minute)
  tab.click("Ring the bell")
  tab
}

// By hand: the ring takes 11:40 to 10:33 at 09:25, and a minute later 12:50 to 11:08 and 17:00 to
// 14:47. Brook has struck by the time that it hears Alder at 11:25, and Alder hears Brook at 12:00.
test "a tag says how far a noon moved and which way, from the minute that it did" {
  set_time_limit(120s)
  tab = ring_at(480)
  expect tags_at(tab, 564) == []
  expect tags_at(tab, 565) == ["Alder: 1h 07m earlier"]
  expect tags_at(tab, 566)
    == ["Alder: 1h 07m earlier", "Brook: 1h 42m earlier", "Cray: 2h 13m earlier"]
  expect tags_at(tab, 684) == []
  expect tags_at(tab, 685) == ["Brook: 4m later"]
  expect tags_at(tab, 720) == ["Alder: 21m later", "Brook: 4m later"]
}

// By hand: the ring gets to Alder on its very noon, and takes Brook to 12:16 and Cray to 14:21.
// Alder's bell then gets to Brook at 12:32.
test "a keeper who needn't move has a tag too, and a second tag doesn't cover the first" {
  set_time_limit(120s)
  tab = ring_at(615)
  expect tags_at(tab, 752)
    == ["Alder: no change", "Brook: 4m later", "Brook: 34m earlier", "Cray: 2h 39m earlier"]
  run_to(tab, 753)
  expect foot_of("4m later").y - foot_of("34m earlier").y > 22.0
}

fn foot_of(text: Str) -> Spot {
  (Lettering.captions.last_where(it => it.text == text) else panic("not painted")).foot
}

test "a tag's letters are as large as the villages' names, on a phone and on a laptop" {
  set_time_limit(120s)
  tab = open_game()
  start_week(tab)
  wait_until(tab, 480)
  tab.click("Ring the bell")
  pause_at(tab, 570)
  for width in [320, 360, 390, 430, 600, 640, 900, 1280] {
    Lettering.captions = []
    tab.resize(width, 800)
    wait(1s)

    // A font reads as in "700 15px Helvetica", and a name's label is 1.65 of its letters high.
    font = (try Lettering.captions.last_where(it => it.text == "1h 07m earlier")).font
    units = try font.words().list()[1].replace("px", "").to_float()
    tag = units * tab.bounding_box(css(".map")).width / 1000.0
    name = tab.bounding_box(css(".village", showing: "Alder")).height / 1.65
    expect (width, (tag - name).abs() < 0.1 and tag > 7.5) == (width, true)
  }
}

test "the chart's axis and the dial's face are labeled with the right hours" {
  set_time_limit(120s)
  tab = ring_at(480)
  run_to(tab, 1439)
  Lettering.captions = []
  run_to(tab, 1440)

  // These are the scales by which chart_view.tests and dial_view.tests read their pixels.
  axis = Lettering.captions.filter(it => it.text.has(':')).sorted_by(it => it.foot.y)
  expect axis.map(it => it.text).join(" ") == "18:00 16:00 14:00 12:00 10:00 08:00 06:00"
  for (hour, x, y) in [
    ("00", 160.0, 308.0), ("06", 12.0, 160.0), ("12", 160.0, 12.0), ("18", 308.0, 160.0),
  ] {
    expect (foot_of(hour) - xy(x, y)).length() < 5.0
  }
}

test "a close-up names its two days and its band, and labels its own hours" {
  set_time_limit(4m)
  tab = ring_at(480)
  run_to(tab, 1439)
  tab.click("Close-up")
  run_to(tab, 1440 + 599)
  Lettering.captions = []
  run_to(tab, 1440 + 600)

  // Monday's lines run from 10:33 to 17:00, and a ring now would keep them between those.
  axis = Lettering.captions.filter(it => it.text.has(':')).sorted_by(it => it.foot.y)
  expect axis.map(it => it.text).join(" ") == "17:30 16:00 14:30 13:00 11:30 10:00"
  (monday, tuesday) = (css(".axis b", text: "Monday"), css(".axis b", text: "Tuesday"))
  band_label = tab.bounding_box(css("#chart")).x + foot_of("30m").x
  expect tab.bounding_box(monday).x < tab.bounding_box(tuesday).x < band_label
}
