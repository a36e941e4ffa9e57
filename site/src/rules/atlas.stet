// The valleys that were found by a search.
import json { Json }
import ./valley { Valley }

// A quarter hour after the day has begun, since a player can't be ready on the stroke of midnight.
pub type RingTime = Int where 0 < it < 24 * 60 and it % 15 == 0

pub data Entry { hint: Text, way: List<RingTime>, valley: Valley }
pub Entry is Json
