// The evening that's being played, and the bond that's saved from it. Only a var's own file can
// change it, so these functions are all that the page can do to either. None takes a bond, an offer
// or an evening, or the page could pass one that it had made up.
import storage
import ./attempts
import ./bond { Bond }
import ./evening { Evening }
import ./habits { Behavior }
import ./player { Intent, longest_moment_ms }
import ./rides
import ./trials { Trial }

// There's only one kelpie, so if another tab plays with it, this one goes back to the title.
live saved = storage.slot("kelpie", Bond {}, shows_notice: false, on.outside_change: leave_shore())

// The page says this in its own panels, since Stet's notice would lie over the controls.
pub live is_unsaved = @saved.has_failed

pub var tonight = Evening.awaited(@saved.value)

fn leave_shore() { @tonight = Evening.awaited(@saved.value) }

// Another tab has saved since this one last looked.
type Overtaken { newer: Bond }

// Every change is saved as it happens, so a reload neither loses a lesson nor undoes a soaking.
task save {
  restart on @tonight.bond

  (last_seen, bond) = (copy @saved.value, copy @tonight.bond)
  if bond == last_seen { return }

  // A tab that was frozen may not have heard of another's save.
  @saved.change(newest => {
    if newest != last_seen { fail Overtaken { newer: copy newest } }
    newest = bond
  }) catch overtaken {
    @tonight = Evening.awaited(overtaken.newer)
  }
}

pub fn start_over() { @tonight = Evening.awaited(Bond {}) }

pub fn begin_evening() {
  claim every behavior: Behavior {
    @tonight.bond.habits.strength(behavior) <= (old @tonight.bond.habits).strength(behavior)
  }

  claim identical(@tonight, old @tonight)
    or (old @tonight.phase is :waiting | :over(_) and @tonight.phase == :arriving)

  if @tonight.phase is not (:waiting | :over(..)) { return }
  @tonight = Evening.begin(@tonight.bond, Random.below(1_000_000_000))
}

pub fn advance(intent: Intent, ms: Int) {
  for played in 0..ms by longest_moment_ms {
    _ = @tonight.advance(intent, min(longest_moment_ms, ms - played))
  }
}

pub fn interrupt() { @tonight.interrupt() }

pub fn start_trial(trial: Trial) { attempts.start(edit @tonight, trial) }

pub fn answer(is_accepted: Bool) { rides.answer(edit @tonight, is_accepted) }

pub fn carry_on() { rides.carry_on(edit @tonight) }
