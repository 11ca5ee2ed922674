// The course of a trial, from asking for it to the shape that a pass reveals.
import ./evening { Evening, daylight_ms }
import ./habits { Behavior }
import ./pressure { Tension }
import ./steps { Step }
import ./trials { Trial, strongest_vice }
import ./vector { Vector }

// To start, the kelpie has to be within this many meters of the player, and of the beach's middle.
pub const asking_range = 4.0
pub const middle_range = 7.0

const shape_ms = 3000

// After a failure it keeps to one thing for this long, so no offer cuts short the reason why.
const sulk_ms = 3000

pub type Obstacle = not_open | not_at_work | afraid | too_far | off_middle

pub type Failure = fear | dark | distracted(vice: Behavior) | too_slow

// Everything that keeps a trial from starting now.
pub fn obstacles(evening: Evening, trial: Trial) -> List<Obstacle> {
  is_working = evening.phase == :working
  Obstacle.all.filter(obstacle => match obstacle {
    :not_open => not trial.is_open(evening.bond.habits)
    :not_at_work => not is_working
    :afraid => is_working and evening.nerves() == :afraid
    :too_far => is_working and evening.kelpie.distance_to(evening.player) > asking_range
    :off_middle => is_working and evening.kelpie.position.x.abs() > middle_range
  })
}

// Does nothing if there's an obstacle.
pub fn start(edit evening: Evening, trial: Trial) {
  spec before = old evening
  spec may_start = before.phase == :working
    and before.bond.habits.strength(trial.lesson) >= 60
    and before.tension.pressure <= before.tolerance()
    and not (before.kelpie.distance_to(before.player) > 4.0)
    and not (before.kelpie.position.x.abs() > 7.0)

  // It begins at its first step, with all of its time to come, and any hold is dropped.
  claim if may_start {
    evening.phase is :on_trial(step, spent_ms)
      and identical(step, Step.first(trial, evening.kelpie))
      and spent_ms == 0
      and evening.tension.held_ms == 0
  } else {
    identical(evening, before)
  }

  // Asking teaches nothing, and passes nothing.
  claim evening.bond == before.bond and evening.lessons == before.lessons
  claim evening.is_plaited == before.is_plaited

  if not obstacles(evening, trial).is_empty() { return }
  evening.kelpie.settle(evening.player)
  evening.tension = Tension { pressure: evening.tension.pressure }
  evening.failure = none
  evening.phase = :on_trial(Step.first(trial, evening.kelpie), 0)
}

// Judges a moment that has just been played. `spent_ms` includes it. Whatever fails a trial comes
// before finishing it, so it counts even in the last moment.
pub fn judge(edit evening: Evening, step: Step, spent_ms: Int, ms: Int) {
  if evening.nerves() == :afraid { return give_up(edit evening, :fear) }
  if evening.elapsed_ms >= daylight_ms { return give_up(edit evening, :dark) }
  allowed_ms = step.trial().attention_ms(evening.bond.habits)
  match step.after(evening.kelpie, evening.player, ms) {
    :finished if spent_ms <= allowed_ms => pass(edit evening, step.trial(), u32(spent_ms))
    :next(next) if spent_ms < allowed_ms => evening.phase = :on_trial(next, spent_ms)
    :too_slow if spent_ms < allowed_ms => give_up(edit evening, :too_slow)
    else => give_up(edit evening, :distracted(strongest_vice(evening.bond.habits)))
  }
}

fn give_up(edit evening: Evening, failure: Failure) {
  evening.resume_work()
  evening.kelpie.bout_left_ms = sulk_ms
  if failure is :distracted(vice) { evening.kelpie.behavior = vice }
  evening.failure = failure
  evening.failed_at_ms = evening.elapsed_ms
}

fn pass(edit evening: Evening, trial: Trial, ms: u32) {
  evening.bond.pass(trial, ms)
  if trial == :groom { evening.is_plaited = true }
  evening.player.velocity = Vector {}
  evening.kelpie.velocity = Vector {}
  evening.shape_shown_ms = 0
  evening.break_off(:shifted(trial, ms))
}

pub fn show_shape(edit evening: Evening, ms: Int) {
  evening.shape_shown_ms += ms
  if evening.shape_shown_ms >= shape_ms { evening.resume_work() }
}
