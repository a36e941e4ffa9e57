// The week that the browser keeps from one visit to the next. game.stet says what has happened, and
// this file alone decides what follows:
//
// - A week is kept at each start, pause, step and ring, every few minutes that it runs, and as its
//   page goes out of view.
// - It's forgotten when it ends or is given up, unless another tab has played since.
// - It's brought back as the page opens, on going to its valley, and after Back or Forward.
//
// It isn't a slot, since no tab follows another's week, and a forgotten one leaves nothing behind.
import browser
import json
import ./address
import ./pace
import ./rules/levels { Level }
import ./rules/play { Bookmark, Play }
import ./session

// A running week is kept this often. It divides a day, so that every midnight is kept.
const minutes_per_save = 10

const key = "week"

// Each save has a random stamp, since two tabs can play their way to the very same bookmark.
const stamp_key = "week_stamp"
const stamps = 1_000_000_000_000_000

data Stored { bookmark: Text?, stamp: Text? }

// What this page last saved or brought back. If the browser holds anything else, it's another
// tab's.
var own: Stored? = none

// Whether the week was brought back, and its clock hasn't moved since.
pub var is_just_back = false

// The player has started, paused, resumed, stepped or rung.
pub fn after_move() { keep() }

pub fn after_minute() {
  @is_just_back = false
  if session.play.week.outcome != :undecided {
    forget()
  } else if session.play.week.now % minutes_per_save == 0 {
    keep()
  }
}

// A page that's still waiting to start has given up nothing, so it leaves the kept week alone.
pub fn before_new_week() {
  @is_just_back = false
  if pace.is_under_way { forget() }
}

// The player has come to this valley again, by choosing it or by Back or Forward.
pub fn after_arriving() { bring_back(session.play.level) }

// A file's task starts before the page is first drawn, so a kept week is there from the start. This
// one then listens, since a task that waited might not wake until the page was back in view.
task follow_the_page {
  if not address.names_no_valley { bring_back(address.level_asked_for()) }

  document.on_visibilitychange(_ => if document.hidden { pause_and_keep() })
  window.on_pagehide(_ => pause_and_keep())

  // The next page may read the kept week before this one is hidden, so its last save comes first.
  window.on_beforeunload(_ => pause_and_keep())

  // Back and Forward may show the page as it was left, though another has played on since.
  window.on_pageshow(
    event => if event.persisted and pace.is_under_way and not session.play.is_watched {
      after_arriving()
    }
  )
}

// A tab that's already paused has nothing new to keep, and another may have played on since.
pub fn pause_and_keep() {
  claim identical(session.play, old session.play)

  if not pace.is_moving { return }
  pace.pause()
  keep()
}

fn keep() {
  if session.play.week.outcome == :undecided and not session.play.is_watched { save(session.play) }
}

fn forget() {
  claim before Storage.set(_, written, _) { written is "week" | "week_stamp" }

  if not session.play.is_watched and @own == stored() { erase() }
}

// Puts the kept week, paused, in place of the page's own, unless a valley is asked for and it's in
// another.
fn bring_back(asked_for: Level?) {
  claim Storage.set never called
  claim if @is_just_back {
    (asked_for is none or asked_for == session.play.level) and pace.state == :paused
  } else {
    identical(session.play, old session.play)
  }

  @is_just_back = false
  found = stored()
  text = found.bookmark else return
  mark = json.try_decode<Bookmark>(text) else return
  if asked_for is not none and asked_for != Level.from_name(mark.valley) { return }
  if not session.open_bookmark(mark) { return }
  pace.pause()
  @own = found
  @is_just_back = true
}

fn stored() -> Stored {
  Stored { bookmark: Storage.get(:local, key), stamp: Storage.get(:local, stamp_key) }
}

fn save(played: Play) {
  proved require played.week.outcome == :undecided and not played.is_watched
  claim before Storage.set(_, written, _) { written is "week" | "week_stamp" }

  is_saved = Storage.set(:local, stamp_key, "{Random.below(stamps)}")
    and Storage.set(:local, key, json.encode(played.bookmark()))

  // An older bookmark mustn't outlast a save that's refused, or it would take back the rings since.
  if not is_saved { erase() }
  @own = stored()
}

fn erase() {
  _ = Storage.set(:local, key, none)
  _ = Storage.set(:local, stamp_key, none)
}
