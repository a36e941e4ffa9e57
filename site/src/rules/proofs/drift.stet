part of drift

proof fn shifts_add_up(first: TimeOfDay, noon: Int, village: Int, nudges: [Nudge]) {
  require leads_to(first, noon, village, nudges)
  claim label(first + total_shift(village, nudges)) == noon

  last = nudges.last() else return
  earlier = nudges[..nudges.size - 1]
  if last.village == village {
    shifts_add_up(first, last.before, village, earlier)
  } else {
    shifts_add_up(first, noon, village, earlier)
  }
}

spec fn total_shift(village: Int, nudges: [Nudge]) -> Int {
  nudges.filter(nudge => nudge.village == village).sum(nudge => nudge.shift())
}

proof fn leads_to_one_noon(first: Int, a: Int, b: Int, village: Int, nudges: [Nudge]) {
  claim if leads_to(first, a, village, nudges) and leads_to(first, b, village, nudges) { a == b }

  if nudges.size > 0 {
    leads_to_one_noon(first, a, b, village, nudges[..nudges.size - 1])
  }
}

// Wherever the nudges before `at` leave a noon, the next one starts there.
proof fn next_starts_there(
  first: Int,
  noon: Int,
  village: Int,
  nudges: [Nudge],
  at: Int,
  end: Int,
) {
  require 0 <= at < nudges.size and leads_to(first, end, village, nudges)
  claim if leads_to(first, noon, village, nudges[..at]) and nudges[at].village == village {
    nudges[at].before == noon
  }

  (earlier, last) = (nudges[..nudges.size - 1], nudges[nudges.size - 1])
  before = if last.village == village { last.before } else { end }
  if at == earlier.size {
    leads_to_one_noon(first, noon, before, village, earlier)
  } else {
    next_starts_there(first, noon, village, earlier, at, before)
  }
}
