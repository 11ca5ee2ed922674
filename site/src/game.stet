// The evening that's being played.
import ./rules/bond { Bond }
import ./rules/evening { Evening }
import ./rules/player { Intent }
import ./rules/rides

// A slow frame is played as several moments, none longer than this.
const longest_moment_ms = 50

pub var tonight = Evening.awaited(Bond {})

// Whether the player can move about.
pub live is_afoot = @tonight.phase is :arriving | :working | :bolting | :leaving

pub fn begin_evening() {
  if @tonight.phase is not (:waiting | :over(..)) { return }
  @tonight = Evening.begin(@tonight.bond, Random.below(1_000_000_000))
}

pub fn advance(intent: Intent, ms: Int) {
  for played in 0..ms by longest_moment_ms {
    _ = @tonight.advance(intent, min(longest_moment_ms, ms - played))
  }
}

pub fn answer(is_accepted: Bool) { rides.answer(edit @tonight, is_accepted) }

pub fn carry_on() { rides.carry_on(edit @tonight) }
