part of play

proof fn later_rings_change_nothing(level: Level, rings: [Int], later: Int, now: Int) {
  require 0 <= now < later
  claim played_with(level, rings + [later], now) == played_with(level, rings, now)

  if now > 0 { later_rings_change_nothing(level, rings, later, now - 1) }
}

proof fn ringing_goes_on(level: Level, before: Week, after: Week) {
  require before == played_with(level, before.rings(), before.now)
  require after == rung(before) and after.now == before.now
  require after.peals
    == before.peals + [Peal { bell: :tower, from: before.valley.tower, rung_at: before.now }]
  require every peal in before.peals { peal.bell != :tower or peal.rung_at < before.now }
  claim after == played_with(level, after.rings(), after.now)

  prove after.rings() == before.rings() + [Int(before.now)]
  prove not before.rings().has(before.now)

  if before.now > 0 {
    later_rings_change_nothing(level, before.rings(), before.now, before.now - 1)
  }
}

proof fn time_goes_on(level: Level, before: Week, after: Week) {
  require before == played_with(level, before.rings(), before.now)
  require after == ticked(before) and after.now == before.now + 1 and after.goes_on_from(before)
  require every peal in after.peals[before.peals.size..] { peal.bell != :tower }
  claim after == played_with(level, after.rings(), after.now)

  prove after.rings() == before.rings()
  prove not before.rings().has(after.now)
}
