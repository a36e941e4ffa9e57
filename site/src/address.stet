// The valley's number in the page's address, as in ?valley=42.
import router
import ./rules/levels { Level }

pub fn level_asked_for() -> Level? { levels.numbered(try router.query("valley")) }

pub live names_no_valley = router.query("valley") is not none and level_asked_for() is none

pub fn show(level: Level) {
  router.replace(router.with_current_query("?valley={level.number()}"))
}
