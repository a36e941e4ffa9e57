// The valleys that were found by the search in survey/, which writes atlas.jsonl.
import json { Json }
import ./valley { Valley }

// A quarter hour after the day has begun, since a player can't be ready on the stroke of midnight.
pub type RingTime = Int where 0 < it < 24 * 60 and it % 15 == 0

// All that a valley has but its title and its par. Those that were drawn by hand have this shape
// too.
pub data Entry { hint: Text, way: List<RingTime>, valley: Valley }
pub Entry is Json

const text: Str = embed "atlas.jsonl"

// The build reads these, so the page has nothing to parse or to search for.
pub const entries = text.lines().map(line => json.decode<Entry>(line))
