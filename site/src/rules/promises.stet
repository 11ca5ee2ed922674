// What `Evening.advance` claims of every moment of play, by subject. None of it is run.
//
// It gives its own figures and works out the player's step for itself, so that one slip can't
// change both the game and what it's held to.
import ./evening { Evening, Lesson }
import ./habits { Behavior }
import ./player { Intent, Player }
import ./pressure { Pressure, Stance, eases_off }
import ./steps { Progress, Step }
import ./trials { Trial }

// A moment that's about to be played. A promise about it is given the evening `after` it, or the
// `lesson` that it taught.
pub spec data Instant { before: Evening, intent: Intent, ms: Int }

// ---- Lessons

// There's a lesson exactly when the player eases off after a hold.
pub spec fn Instant.teaches_exactly_on_a_release(self, lesson: Lesson?) -> Bool {
  (lesson is not none) == (@is_at_work() and @before.tension.held_ms >= 1500 and @eases())
}

// No habit changes but that of the behavior happening at that moment.
pub spec fn Instant.leaves_other_habits_alone(self, after: Evening) -> Bool {
  every other: Behavior {
    other == @before.kelpie.behavior
      or after.bond.habits.strength(other) == @before.bond.habits.strength(other)
  }
}

// A lesson strengthens that one unless it's full, and nothing is learned without a lesson.
pub spec fn Instant.strengthens_by_its_lesson(self, after: Evening, lesson: Lesson?) -> Bool {
  (doing, habits) = (@before.kelpie.behavior, @before.bond.habits)
  if lesson is some(taught) {
    taught.behavior == doing
      and after.bond.habits.strength(doing) == habits.strength(doing) + taught.gain
      and (taught.gain > 0 or habits.strength(doing) == 100)
  } else {
    after.bond.habits == habits
  }
}

// What the page reports is what was learned.
pub spec fn Instant.records_its_lesson(self, after: Evening, lesson: Lesson?) -> Bool {
  after.lessons
    == (if lesson is some(taught) { @before.lessons + [taught] } else { @before.lessons })
}

// No step teaches that the player didn't choose. It takes a change of gaze, pace or brush.
pub spec fn Instant.teaches_by_no_unchosen_step(self, lesson: Lesson?) -> Bool {
  earlier = @before.player.intent
  if lesson is not none and not @intent.is_own_step {
    @intent.is_looking != earlier.is_looking
      or @intent.pace != earlier.pace
      or @stance().holds_brush != earlier.holds_brush
  }
}

// ---- Holds and retreats
//
// Between moments, `Evening.interrupt` and `attempts.start` can drop a hold, and claim when they
// do.

// The hold builds for as long as the kelpie feels pressure that isn't eased, and at no other time.
// Giving ground starts it again, unless it's already whole. Only the player's own moves during that
// hold count toward a fall.
pub spec fn Instant.builds_or_ends_the_hold(self, after: Evening) -> Bool {
  (was, now) = (@before.tension, after.tension)
  gives_ground = @stance().heading == :away or @keeps_retreating()
  is_holding = @felt() >= 30 and not @eases() and (not gives_ground or was.held_ms >= 1500)
  if @is_at_work() and after.phase == :working and is_holding {
    now.held_ms == min(was.held_ms + @ms, 1500)
      and now.slack == max(0, was.slack + @felt_before() - @felt())
  } else if @is_at_work() or @is_on_trial() {
    now.held_ms == 0 and now.slack == 0
  } else {
    now == was
  }
}

// A retreat lasts from a lesson until a step that goes no farther, or the halt for an offer.
pub spec fn Instant.carries_a_retreat_at_work(self, after: Evening, lesson: Lesson?) -> Bool {
  goes_on = lesson is not none or @keeps_retreating()
  if @is_at_work() {
    after.player.is_retreating == (goes_on and after.phase is not :sidling(_))
  }
}

// Wherever else the player can walk, it goes on in the same way.
pub spec fn Instant.carries_a_retreat_elsewhere(self, after: Evening) -> Bool {
  if @is_on_trial() or @before.phase is :arriving | :bolting | :leaving {
    after.player.is_retreating == @keeps_retreating()
  }
}

// The harm to rule out is that one retreat teaches twice. A second lesson would need a hold, and a
// retreat begins with none and never makes one.
pub spec fn Instant.gives_a_retreat_no_hold(self, after: Evening, lesson: Lesson?) -> Bool {
  if lesson is not none or (@keeps_retreating() and @before.tension.held_ms == 0) {
    after.tension.held_ms == 0
  }
}

// ---- The course of the evening

// The light fades during work and trials, and at no other time.
pub spec fn Instant.spends_light_only_on_work(self, after: Evening) -> Bool {
  after.elapsed_ms == @before.elapsed_ms + (if @is_at_work() or @is_on_trial() { @ms } else { 0 })
}

// The player gets time to teach, since only a fright, the dark or an offer stops the work.
pub spec fn Instant.stops_work_only_for_cause(self, after: Evening) -> Bool {
  if @is_at_work() {
    match after.phase {
      :working => after.alarm < 45_000
      :bolting => @is_frightening()
      :leaving => after.elapsed_ms >= 70_000
      :sidling(_) => after.elapsed_ms >= (@before.last_offer_ms else 0) + 12_000
      else => false
    }
  }
}

// Outside work and trials, time changes neither the bond nor the mood.
pub spec fn Instant.changes_the_bond_only_by_work(self, after: Evening) -> Bool {
  @is_at_work() or @is_on_trial() or @keeps_bond_and_mood(after)
}

// ---- Offers
//
// The type `Offer` claims what its signs show, and rides.stet what its honesty and its answer go
// by.

// An offer is decided once, as the work stops, by the trust and the mood of that moment.
pub spec fn Instant.decides_an_offer_as_work_stops(self, after: Evening) -> Bool {
  if after.phase is :sidling(offer) and @before.phase != :sidling(offer) {
    @is_at_work() and offer.trust == after.bond.trust and offer.mood == after.mood
  }
}

// An offer that's showing was decided at an earlier moment, and hasn't changed since.
pub spec fn Instant.shows_only_a_decided_offer(self, after: Evening) -> Bool {
  if after.phase is :offering(offer) {
    @before.phase == :sidling(offer) or @before.phase == :offering(offer)
  }
}

// Once decided, it's neither changed nor withdrawn, and time never answers for the player.
pub spec fn Instant.keeps_an_offer(self, after: Evening) -> Bool {
  match @before.phase {
    :sidling(offer) => after.phase == :sidling(offer) or after.phase == :offering(offer)
    :offering(offer) => after.phase == :offering(offer)
    else => true
  }
}

// Its signs count as showing from the moment that it's made, and no sooner.
pub spec fn Instant.times_the_signs(self, after: Evening) -> Bool {
  if after.phase is :offering(_) {
    after.offer_shown_ms
      == (if @before.phase is :offering(_) { @before.offer_shown_ms + @ms } else { 0 })
  }
}

// Time passing never changes a ride's outcome, or records a crossing.
pub spec fn Instant.keeps_the_verdict(self, after: Evening) -> Bool {
  after.phase.verdict() == @before.phase.verdict()
    and after.bond.has_crossed == @before.bond.has_crossed
}

// ---- Trials
//
// `attempts.start` claims when one begins, and `Step.after` what each of its steps takes.

// A trial is passed, or goes on, exactly when the kelpie is unafraid, there's still light, and its
// attention lasts. Otherwise it has failed, which costs only light unless the kelpie bolts.
pub spec fn Instant.judges_a_trial(self, after: Evening) -> Bool {
  if @before.phase is :on_trial(step, earlier_ms) {
    spent_ms = earlier_ms + @ms
    allowed_ms = step.trial().attention_ms(@before.bond.habits)
    is_calm_and_light = @felt() <= @before.tolerance() and after.elapsed_ms < 70_000
    progress = @progress(step)
    if is_calm_and_light and progress is :finished and spent_ms <= allowed_ms {
      after.phase is :shifted(trial, time) and trial == step.trial() and time == spent_ms
    } else if after.phase == :bolting {
      @is_frightening()
    } else if is_calm_and_light and progress is :next(next) and spent_ms < allowed_ms {
      identical(after.phase, :on_trial(next, spent_ms)) and @keeps_bond_and_mood(after)
    } else {
      after.phase is :working | :leaving and @keeps_bond_and_mood(after)
    }
  } else {
    after.phase is not :on_trial(_, _)
      and (after.phase is not :shifted(_, _) or after.phase == @before.phase)
  }
}

// Nothing else puts a pass or a time in the notebook, and nothing takes one out.
pub spec fn Instant.records_just_its_pass(self, after: Evening) -> Bool {
  (was, now) = (@before.bond.best_times, after.bond.best_times)
  every other: Trial {
    if @is_on_trial() and after.phase is :shifted(trial, time) and trial == other {
      now.ms(trial) == min(time, was.ms(trial) else time)
    } else {
      now.ms(other) == was.ms(other)
    }
  }
}

// The shape is timed from the pass.
pub spec fn Instant.starts_the_shape(self, after: Evening) -> Bool {
  if after.phase is :shifted(_, _) and @is_on_trial() { after.shape_shown_ms == 0 }
}

// It lasts three seconds, and only then is the kelpie back at work, where an offer may come.
pub spec fn Instant.ends_the_shape(self, after: Evening) -> Bool {
  if @before.phase is :shifted(_, _) {
    after.shape_shown_ms == @before.shape_shown_ms + @ms
      and after.phase == (if after.shape_shown_ms >= 3000 { :working } else { @before.phase })
  }
}

// One harm to rule out is that a trial, or the shape that follows one, changes a habit.
pub spec fn Instant.teaches_nothing_in_a_trial(self, after: Evening) -> Bool {
  if @before.phase is :on_trial(_, _) | :shifted(_, _) { after.bond.habits == @before.bond.habits }
}

// Another is a pass that's won from a kelpie that's afraid or has lost interest, or in the dark.
pub spec fn Instant.gives_no_unfair_pass(self, after: Evening) -> Bool {
  if after.bond.best_times != @before.bond.best_times {
    @before.phase is :on_trial(step, earlier_ms)
      and @felt() <= @before.tolerance()
      and after.elapsed_ms < 70_000
      and earlier_ms + @ms <= step.trial().attention_ms(@before.bond.habits)
  }
}

// ---- The plait

// The tail is plaited exactly from a pass of Groom until the next bolt.
pub spec fn Instant.plaits_from_groom_to_bolt(self, after: Evening) -> Bool {
  if @is_on_trial() and after.phase is :shifted(:groom, _) {
    after.is_plaited
  } else if after.phase == :bolting and @before.phase != :bolting {
    not after.is_plaited
  } else {
    after.is_plaited == @before.is_plaited
  }
}

// In a new offer, the tail's sign is the plait exactly when there is one.
pub spec fn Instant.makes_the_plait_a_sign(self, after: Evening) -> Bool {
  if after.phase is :sidling(offer) and @before.phase != :sidling(offer) {
    (offer.tail == :tail_plaited) == after.is_plaited
  }
}

// A plait changes no habit, and neither trust nor mood: any moment leaves them the same with one as
// without. The game never calls this, which is only here to be proved.
pub fn plait_is_for_looks(evening: Evening, intent: Intent, ms: Int) -> Bool {
  require ms > 0
  claim result

  var plaited = Evening { ..evening, is_plaited: true }
  var plain = Evening { ..evening, is_plaited: false }
  _ = plaited.advance(intent, ms)
  _ = plain.advance(intent, ms)
  prove plaited.bond == plain.bond and plaited.mood == plain.mood by {
    unfold Evening.advance
    cases evening.phase
  }

  plaited.bond == plain.bond and plaited.mood == plain.mood
}

// ---- The words that the promises use

spec fn Instant.is_at_work(self) -> Bool { @before.phase == :working }

spec fn Instant.is_on_trial(self) -> Bool { @before.phase is :on_trial(_, _) }

spec fn Instant.keeps_bond_and_mood(self, after: Evening) -> Bool {
  after.bond == @before.bond and after.mood == @before.mood
}

// The player once they've taken this moment's step.
spec fn Instant.walker(self) -> Player {
  var player = @before.player
  holds_brush = @intent.holds_brush and @before.bond.allows_brush()
  player.walk(Intent { ..@intent, holds_brush }, @before.kelpie.position, F64(@ms) / 1000.0)
  player
}

// Their stance then, if the kelpie stays where it is.
spec fn Instant.stance(self) -> Stance { @before.kelpie.sense(@walker()) }

spec fn Instant.felt(self) -> Pressure { @stance().pressure() }

// The pressure that any easing is measured from. A step that isn't the player's own counts as
// already taken, which leaves only their gaze, pace and brush to ease it.
spec fn Instant.felt_before(self) -> Pressure {
  earlier = @before.kelpie.sense(@before.player)
  if @intent.is_own_step { return earlier.pressure() }
  Stance {
    ..@stance(),
    pace: earlier.pace,
    is_looking: earlier.is_looking,
    holds_brush: earlier.holds_brush,
  }.pressure()
}

spec fn Instant.eases(self) -> Bool { eases_off(@before.tension, @felt_before(), @felt()) }

spec fn Instant.is_frightening(self) -> Bool {
  @felt() > @before.tolerance() or @before.alarm >= 45_000
}

// Whether they were retreating, and this step takes them farther by more than a rounding error.
spec fn Instant.keeps_retreating(self) -> Bool {
  (kelpie, player) = (@before.kelpie, @before.player)
  player.is_retreating and kelpie.distance_to(@walker()) > kelpie.distance_to(player) + 1e-12
}

// What becomes of a trial's step, once both of them have moved.
spec fn Instant.progress(self, step: Step) -> Progress {
  var kelpie = @before.kelpie
  step.guide(edit kelpie, @walker(), F64(@ms) / 1000.0)
  step.after(kelpie, @walker(), @ms)
}
