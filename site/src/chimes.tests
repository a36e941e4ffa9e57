import test_tabs { css, wait }
import ./playing {
  finish_day, finish_week, open_game, pause_at, play_days, read, run_to, start_between_minutes,
  start_week, three_steeples_win, visit_valley, wait_until,
}

with test_tabs

test "the bells can be muted while they ring, and stay muted after a reload" {
  tab = open_game()
  start_week(tab)
  tab.click("Mute")
  tab.click("Unmute")
  wait_until(tab, 60)
  tab.click("Ring the bell")
  tab.click("Mute")
  expect read(tab, "#rope") == "Rung today at 01:00"
  tab.reload()
  expect tab.is_visible("Unmute")
}

type Ear { strokes: List<Stroke> = [] }

Ear is Speaker {
  fn play(edit self, _context: AudioContext, stroke: Stroke) { @strokes.push(stroke) }
}

// What's been heard so far, in whole hertz.
fn Ear.pitches(self) -> List<Int> {
  @strokes.map(it => it.pitch.round().to_int_clamped(0, 20000))
}

const tower = 196
const alder = 392
const brook = 494
const cray = 587

test "the tower sounds for the day's ring, and not for one that's refused" with Speaker = Ear {} {
  set_time_limit(120s)
  tab = open_game()
  tab.press_in(css("#rope"), "enter")
  start_week(tab)
  wait_until(tab, 60)
  expect Speaker.pitches() == []
  tab.click("Ring the bell")
  expect Speaker.pitches() == [tower] and Speaker.strokes[0].seconds_from_now == 0.0
  wait_until(tab, 120)
  tab.press("space")
  expect Speaker.pitches() == [tower]
}

// By hand: Alder strikes at 11:40, which moves Brook's noon to 12:46.
test "a village sounds once, in the minute of its own noon" with Speaker = Ear {} {
  set_time_limit(120s)
  tab = open_game()
  start_between_minutes(tab)
  run_to(tab, 699)
  expect Speaker.pitches() == []
  run_to(tab, 700)
  expect Speaker.pitches() == [alder]
  run_to(tab, 765)
  expect Speaker.pitches() == [alder]
  run_to(tab, 766)
  expect Speaker.pitches() == [alder, brook]
  run_to(tab, 1440)
  expect Speaker.pitches() == [alder, brook, cray]
}

test "each of seven villages has a note of its own, and the tower is the loudest"
    with Speaker = Ear {} {
  set_time_limit(120s)
  tab = open_game()
  visit_valley(tab, "Seven Bells")
  start_week(tab)
  play_days(tab, [60])
  expect Speaker.pitches().sorted() == [196, 392, 494, 587, 659, 784, 880, 988]
  strokes = Speaker.strokes
  expect strokes[1..].all(it => 0.0 < it.loudness < strokes[0].loudness and it.seconds > 1.0)
}

test "nothing sounds while the bells are muted" with Speaker = Ear {} {
  set_time_limit(120s)
  tab = open_game()
  start_week(tab)
  tab.click("Mute")
  wait_until(tab, 480)
  tab.click("Ring the bell")
  wait_until(tab, 720)
  expect Speaker.pitches() == []
  tab.click("Unmute")
  finish_day(tab)
  expect Speaker.pitches() == [cray]
}

test "a win is rung in three times, by every village at once" with Speaker = Ear {} {
  set_time_limit(120s)
  tab = open_game()
  start_week(tab)
  play_days(tab, three_steeples_win)

  // Three days of four bells come first.
  expect Speaker.pitches()[12..] == [alder, brook, cray, alder, brook, cray, alder, brook, cray]
  expect Speaker.strokes[12..].map(it => it.seconds_from_now.to_fixed(1)).join(" ")
    == "0.0 0.0 0.0 1.2 1.2 1.2 2.3 2.3 2.3"
}

test "a week that's watched sounds just as it does when it's played" with Speaker = Ear {} {
  set_time_limit(4m)
  tab = open_game()
  start_week(tab)
  finish_week(tab)
  Speaker.strokes = []
  tab.click("Show me how")
  tab.press("space")
  finish_week(tab)
  watched = Speaker.strokes
  Speaker.strokes = []
  tab.click("Your turn")
  start_week(tab)
  play_days(tab, three_steeples_win)
  expect Speaker.strokes == watched and Speaker.pitches().count(it => it == tower) == 3
}

test "the tower sounds after the bells were unmuted in another tab" with Speaker = Ear {} {
  set_time_limit(120s)
  tab = open_game()
  tab.click("Mute")
  start_week(tab)
  tab.store(:local, "muted", "false")
  tab.click("Ring the bell")
  expect tab.is_visible("Mute")
  expect Speaker.pitches() == [tower]
}

test "the bells sound just when the toolbar says so, wherever that was set" with Speaker = Ear {} {
  set_time_limit(4m)
  tab = open_game()
  if each(false, true) { tab.click("Mute") }
  start_week(tab)

  // Between them, the two runs follow each way of muting with each way of unmuting.
  for is_here in [false, true, false, false, true, true] {
    was_muted = tab.is_visible("Unmute")
    if is_here {
      tab.click(if was_muted { "Unmute" } else { "Mute" })
    } else {
      tab.store(:local, "muted", "{not was_muted}")
    }

    Speaker.strokes = []
    play_days(tab, [60])
    expect tab.is_visible("Mute") == was_muted
    expect if was_muted { Speaker.pitches().has(tower) } else { Speaker.pitches() == [] }
  }
}

// By hand: the ring takes Alder's noon to 10:33, and Brook's to 11:08.
test "coming back to a week makes no sound, and the next bell sounds as ever"
    with Speaker = Ear {} {
  set_time_limit(120s)
  tab = open_game()
  start_week(tab)
  wait_until(tab, 480)
  tab.click("Ring the bell")
  pause_at(tab, 645)
  expect Speaker.pitches() == [tower, alder]
  if each("reload", "choose") == "reload" {
    tab.reload()
  } else {
    tab.visit("/?valley=6")
    visit_valley(tab, "Three Steeples")
  }

  wait(5s)
  expect Speaker.pitches() == [tower, alder]
  tab.click("Resume")
  wait_until(tab, 675)
  expect Speaker.pitches() == [tower, alder, brook]
}
