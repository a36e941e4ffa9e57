// The week that the browser keeps from one visit to the next.
//
// It isn't a slot, since no tab follows another's week, and a forgotten one leaves nothing behind.
import json
import ./address
import ./rules/levels { Level }
import ./rules/play { Bookmark, Play }

const key = "week"

// Each save has a random stamp, since two tabs can play their way to the very same bookmark.
const stamp_key = "week_stamp"
const stamps = 1_000_000_000_000_000

data Entry { bookmark: Text?, stamp: Text? }

// The week that the page opened with, if it was a kept one.
pub var brought_back = bring_back(address.allows)

// What this page last saved or brought back. If the browser holds anything else, it's another
// tab's.
var own: Entry? = if @brought_back is none { none } else { stored() }

fn stored() -> Entry {
  Entry { bookmark: Storage.get(:local, key), stamp: Storage.get(:local, stamp_key) }
}

fn bring_back(is_wanted: fn(Level) -> Bool) -> Play? {
  claim Storage.set never called

  resumed = try Play.resume(try json.try_decode<Bookmark>(try stored().bookmark))
  if is_wanted(resumed.level) { resumed } else { none }
}

// Makes the kept week this page's own, if it's in this valley.
pub fn take_up(level: Level) -> Play? {
  claim Storage.set never called

  resumed = try bring_back(it => it == level)
  @own = stored()
  resumed
}

pub fn save(played: Play) {
  proved require played.week.outcome == :undecided and not played.is_watched
  claim before Storage.set(_, written, _) { written is "week" | "week_stamp" }

  is_saved = Storage.set(:local, stamp_key, "{Random.below(stamps)}")
    and Storage.set(:local, key, json.encode(played.bookmark()))

  // An older bookmark mustn't outlast a save that's refused, or it would take back the rings since.
  if not is_saved { erase() }
  @own = stored()
}

pub fn forget() {
  claim before Storage.set(_, written, _) { written is "week" | "week_stamp" }

  if @own == stored() { erase() }
}

fn erase() {
  _ = Storage.set(:local, key, none)
  _ = Storage.set(:local, stamp_key, none)
}
