// A valley's bells, and who hears which of them when.
import json { Json }
import ./clock { Loudness, TimeOfDay }
import ./land { Point, Ridge }

pub data Village { name: Text, place: Point, first_noon: TimeOfDay }
pub Village is Json

pub data Valley { tower: Point, villages: List<Village>, ridges: List<Ridge> }
pub Valley is Json

// The player's bell, or that of the village with this index.
pub type Bell = tower | village(Int)

pub fn Bell.loudness(self) -> Loudness {
  if self == :tower { :great } else { :small }
}

// One stroke of a bell, at a minute of the week.
pub data Peal { bell: Bell, from: Point, rung_at: Size }

// Whether a peal's sound gets to a place in this very minute.
pub fn Valley.is_arriving(self, peal: Peal, place: Point, now: Size) -> Bool {
  claim if result {
    now > peal.rung_at and land.is_clear(@ridges, peal.from, place)
  }

  claim if result { land.has_reached(peal.from, place, now - peal.rung_at) }

  // Nothing but a ridge keeps a sound from another place.
  claim if peal.from != place and land.is_clear(@ridges, peal.from, place) {
    result == land.is_passing(peal.from, place, now - peal.rung_at)
  } else {
    not result
  }

  land.is_passing(peal.from, place, now - peal.rung_at) and @carries(peal.from, place)
}

// Whether a bell in one place is ever heard in another. A keeper takes no notice of their own.
pub fn Valley.carries(self, from: Point, to: Point) -> Bool {
  from != to and land.is_clear(@ridges, from, to)
}

// How many minutes a sound takes to get from one place to another, if it ever does.
pub fn Valley.delay(self, from: Point, to: Point) -> Int? {
  if @carries(from, to) { land.travel_minutes(from, to) } else { none }
}

pub proof fn hearing_is_mutual(valley: Valley, a: Point, b: Point) {
  claim valley.delay(a, b) == valley.delay(b, a)
}

// A peal arrives just once, after the delay that the page tells the player of.
pub proof fn peals_arrive_after_their_delay(valley: Valley, peal: Peal, place: Point, now: Size) {
  claim valley.is_arriving(peal, place, now)
    == (valley.delay(peal.from, place) == now - peal.rung_at)
}
