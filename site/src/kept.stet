// The week that the browser keeps from one visit to the next.
//
// It isn't a slot, since no tab follows another's week, and a forgotten one leaves nothing behind.
import json
import ./address
import ./rules/levels { Level }
import ./rules/play { Bookmark, Play }

const key = "week"

// The week that the page opened with, if it was a kept one.
pub var brought_back = bring_back(address.allows)

// The kept week, if there is one and its valley is wanted.
pub fn bring_back(is_wanted: fn(Level) -> Bool) -> Play? {
  claim Storage.set never called

  resumed = try Play.resume(try stored())
  if is_wanted(resumed.level) { resumed } else { none }
}

fn stored() -> Bookmark? { json.try_decode<Bookmark>(try Storage.get(:local, key)) }

pub fn save(played: Play) {
  proved require played.week.outcome == :undecided and not played.is_watched
  claim before Storage.set(_, written, _) { written == "week" }

  // An older bookmark mustn't outlast a save that's refused, or it would take back the rings since.
  if not Storage.set(:local, key, json.encode(played.bookmark())) { erase() }
}

// A week in any other valley is another tab's, and stays.
pub fn forget(level: Level) {
  claim before Storage.set(_, written, _) { written == "week" }

  if stored()?.valley == level.name { erase() }
}

fn erase() { _ = Storage.set(:local, key, none) }
