// One evening on the beach, from the kelpie's coming ashore until dark.
import random { Rng }
import ./attempts { Failure }
import ./bond { Bond }
import ./habits { Behavior }
import ./kelpie { Kelpie, Nerves }
import ./offer { Offer }
import ./player { Intent, Player }
import ./pressure { Pressure, Tension, noticed_pressure }
import ./promises { Instant }
import ./rides { Verdict }
import ./steps { Step }
import ./temper { Mood }
import ./trials { Trial }
import ./vector { Vector, xy }

// The light only fades while the player is free to work, or in a trial.
pub const daylight_ms = 70_000

// Pressure beyond its tolerance builds alarm, and at this much the kelpie bolts.
const bolting_alarm = 45_000

// It comes ashore this many meters from the player, where it feels next to nothing.
const landing_gap = 7.0

// This far out, the water is over its ears.
const deep_water = -5.0

pub type Phase =
  | waiting
  | arriving
  | working
  | on_trial(step: Step, spent_ms: Int)
  // It has passed a trial in this time, and has taken that trial's shape.
  | shifted(trial: Trial, ms: u32)
  | bolting
  // It has made up its mind, and is walking over to make the offer.
  | sidling(Offer)
  | offering(Offer)
  | riding(verdict: Verdict, goal: Vector)
  | judged(Verdict)
  | leaving
  // It holds the verdict if a ride ended the evening.
  | over(Verdict?)

pub fn Phase.verdict(self) -> Verdict? {
  match self {
    :riding(verdict, _) | :judged(verdict) => verdict
    :over(verdict) => verdict
    else => none
  }
}

// What one release taught.
pub data Lesson { behavior: Behavior, gain: Int }

pub data Evening {
  bond: Bond,
  trust_at_dusk: Int,
  mood: Mood,
  phase: Phase,
  kelpie: Kelpie,
  rng: Rng,
  player: Player = Player {},
  tension: Tension = Tension {},
  alarm: Int = 0,
  elapsed_ms: Int = 0,
  last_offer_ms: Int? = none,
  // This is how long the latest offer's signs have been showing.
  offer_shown_ms: Int = 0,
  lessons: List<Lesson> = [],
  last_lesson_ms: Int = 0,
  shape_shown_ms: Int = 0,
  // This is why a trial last failed, if the work hasn't been taken up afresh since.
  failure: Failure? = none,
  failed_at_ms: Int = 0,
  // The plait in its tail is here and not in the bond, so that it goes with the evening.
  is_plaited: Bool = false,
}

// The scene before play, with the kelpie watching from the shallows.
pub fn Evening.awaited(bond: Bond) -> Evening {
  claim result.bond == bond and result.phase == :waiting and not result.is_plaited

  kelpie = Kelpie { position: xy(0.5, -0.6) }
  Evening {
    bond,
    trust_at_dusk: bond.trust,
    mood: :curious,
    phase: :waiting,
    kelpie,
    rng: random.new(0),
  }
}

pub fn Evening.begin(take bond: Bond, seed: Int) -> Evening {
  spec before = old bond.habits

  // The night strengthens no habit, and takes away no lesson and no trust.
  claim every behavior: Behavior {
    result.bond.habits.strength(behavior) <= before.strength(behavior)
  }

  claim every lesson: Behavior {
    if lesson.is_lesson {
      result.bond.habits.strength(lesson) == before.strength(lesson)
    }
  }

  claim result.bond.trust == old bond.trust

  // It neither passes a trial nor forgets one.
  claim result.bond.best_times == old bond.best_times

  // It comes ashore with no offer in mind, and no hold to be released from.
  claim result.phase == :arriving and result.tension == Tension {} and result.lessons.is_empty()

  // Every evening begins without a plait, whatever has been passed.
  claim not result.is_plaited

  var rng = random.new(seed)
  mood = if bond.evenings == 0 { Mood.impish } else { Mood.all[rng.below(Mood.all.size)] }
  bond.evenings += 1
  bond.habits.sleep()
  kelpie = Kelpie { position: xy(5.0, deep_water) }
  Evening { trust_at_dusk: bond.trust, bond, mood, phase: :arriving, kelpie, rng }
}

pub fn Evening.tolerance(self) -> Int { temper.tolerance(@bond.trust, @mood) }

pub fn Evening.nerves(self) -> Nerves {
  if @tension.pressure > @tolerance() { return :afraid }
  if @tension.pressure >= noticed_pressure { :pressed } else { :at_ease }
}

// How far the light has gone, from 0 at dusk to 1 at dark.
pub fn Evening.darkness(self) -> F64 { min(1.0, F64(@elapsed_ms) / F64(daylight_ms)) }

// How much a behavior has been strengthened this evening.
pub fn Evening.taught(self, behavior: Behavior) -> Int {
  @lessons.filter(lesson => lesson.behavior == behavior).sum(lesson => lesson.gain)
}

// Lets a moment pass, and returns what was learned if the player released the pressure in it.
// promises.stet spells out each claim, under the same headings.
pub fn Evening.advance(edit self, intent: Intent, ms: Int) -> Lesson? {
  require ms > 0
  spec moment = Instant { before: old self, intent, ms }

  // Lessons
  claim moment.teaches_exactly_on_a_release(result)
  claim moment.leaves_other_habits_alone(self)
  claim moment.strengthens_by_its_lesson(self, result)
  claim moment.records_its_lesson(self, result)
  claim moment.teaches_by_no_unchosen_step(result)

  // Holds and retreats
  claim moment.builds_or_ends_the_hold(self)
  claim moment.carries_a_retreat_at_work(self, result)
  claim moment.carries_a_retreat_elsewhere(self)
  claim moment.gives_a_retreat_no_hold(self, result)

  // The course of the evening
  claim moment.spends_light_only_on_work(self)
  claim moment.stops_work_only_for_cause(self)
  claim moment.changes_the_bond_only_by_work(self)

  // Offers
  claim moment.decides_an_offer_as_work_stops(self)
  claim moment.shows_only_a_decided_offer(self)
  claim moment.keeps_an_offer(self)
  claim moment.times_the_signs(self)
  claim moment.keeps_the_verdict(self)

  // Trials
  claim moment.judges_a_trial(self)
  claim moment.records_just_its_pass(self)
  claim moment.starts_the_shape(self)
  claim moment.ends_the_shape(self)
  claim moment.teaches_nothing_in_a_trial(self)
  claim moment.gives_no_unfair_pass(self)

  // The plait
  claim moment.plaits_from_groom_to_bolt(self)
  claim moment.makes_the_plait_a_sign(self)

  seconds = F64(ms) / 1000.0
  match copy @phase {
    :working => return @work(intent, ms)
    :on_trial(step, spent_ms) => @undergo(step, spent_ms, intent, ms)
    :shifted(_, _) => attempts.show_shape(edit self, ms)
    :arriving | :bolting | :leaving => {
      @walk(intent, seconds)
      @travel(seconds)
    }
    :sidling(offer) => rides.sidle(edit self, offer, seconds)
    :offering(_) => @offer_shown_ms += ms
    :riding(verdict, goal) => rides.ride(edit self, verdict, goal, seconds)
    :waiting | :judged(_) | :over(..) => {}
  }

  none
}

fn Evening.walk(edit self, intent: Intent, seconds: F64) {
  holds_brush = intent.holds_brush and @bond.allows_brush()
  @player.walk(Intent { ..intent, holds_brush }, @kelpie.position, seconds)
}

// Moves the kelpie between the loch and the beach.
fn Evening.travel(edit self, seconds: F64) {
  ahead = @kelpie.position.x + @kelpie.facing * 2.0
  match @phase {
    :arriving => if @kelpie.run_to(@kelpie.place_beside(@player, landing_gap), 1.9, seconds) {
      @resume_work()
    }
    :bolting => {
      _ = @kelpie.run_to(xy(ahead, deep_water), 4.5, seconds)
      if @kelpie.position.y < -3.0 { @phase = :arriving }
    }
    :leaving => {
      _ = @kelpie.run_to(xy(ahead, 2.0 * deep_water), 2.0, seconds)
      if @kelpie.position.y < deep_water { @phase = :over(none) }
    }
    else => {}
  }
}

pub fn Evening.resume_work(edit self) {
  @kelpie.settle(@player)
  @phase = :working
  @failure = none
}

// Whatever pressure was on is forgotten, since the player didn't release it.
pub fn Evening.break_off(edit self, phase: Phase) {
  @phase = phase
  @tension = Tension {}
  @alarm = 0
}

// Stops a player who didn't choose to stop, as when the game is paused.
pub fn Evening.interrupt(edit self) {
  // It teaches nothing, and changes nothing but the player's walk and the hold.
  claim identical(self, Evening { ..old self, player: @player, tension: @tension })
  claim identical(@player.position, old @player.position)

  // Someone who was standing still keeps their hold. Anyone else stops with none, so that the next
  // moment can't be a release, and their gaze, pace and brush stay as they were.
  claim if old @player.intent.direction == Vector {} {
    identical(self, old self)
  } else {
    @tension.held_ms == 0
      and @tension.slack == 0
      and identical(@player.intent, Intent { ..old @player.intent, direction: Vector {} })
  }

  if @player.intent.direction == Vector {} { return }
  @player.stop()
  @tension = Tension { pressure: @tension.pressure }
}

// The player moves first, so a release is credited to the behavior that they were looking at.
fn Evening.work(edit self, intent: Intent, ms: Int) -> Lesson? {
  var earlier = @kelpie.sense(@player)
  @walk(intent, F64(ms) / 1000.0)
  stance = @kelpie.sense(@player)

  // A step that isn't the player's own is like one of the kelpie's, and eases nothing.
  if not intent.is_own_step { earlier = stance.in_manner_of(earlier) }
  (before, after) = (earlier.pressure(), stance.pressure())
  is_release = @tension.feel(before, after, @player.is_giving_ground(@kelpie.position), ms)
  lesson = if is_release { some(@learn()) } else { none }

  is_between_bouts = @kelpie.bout_left_ms <= ms
  @kelpie.act(@bond.habits, @nerves(), @player, ms, edit @rng)
  @bear(after, ms)
  if @alarm >= bolting_alarm {
    @bolt()
  } else if @elapsed_ms >= daylight_ms {
    @break_off(:leaving)
  } else if is_between_bouts and rides.is_due(self) {
    rides.plan_offer(edit self)
  }

  lesson
}

// A trial tests and doesn't teach, so the pressure is felt but never held.
fn Evening.undergo(edit self, step: Step, spent_ms: Int, intent: Intent, ms: Int) {
  seconds = F64(ms) / 1000.0
  @walk(intent, seconds)
  @tension = Tension { pressure: @kelpie.sense(@player).pressure() }
  step.guide(edit @kelpie, @player, seconds)
  @bear(@tension.pressure, ms)
  attempts.judge(edit self, step, spent_ms + ms, ms)
  if @alarm >= bolting_alarm { @bolt() } else if @elapsed_ms >= daylight_ms { @break_off(:leaving) }
}

// The alarm rises or ebbs, and the light fades.
fn Evening.bear(edit self, pressure: Pressure, ms: Int) {
  @alarm = max(0, @alarm + ms * alarm_rate(pressure - @tolerance()))
  @elapsed_ms += ms
}

// A little too much pressure leaves a few seconds to back off, but a charge leaves none.
fn alarm_rate(excess: Int) -> Int {
  if excess > 0 { 10 + excess * excess / 4 } else { -15 }
}

fn Evening.learn(edit self) -> Lesson {
  behavior = @kelpie.behavior
  earlier = @lessons.count(lesson => lesson.behavior == behavior)
  lesson = Lesson { behavior, gain: @bond.habits.reinforce(behavior, earlier) }
  @lessons.push(lesson)
  @last_lesson_ms = @elapsed_ms
  @player.is_retreating = true
  if behavior.is_lesson {
    if earlier < 5 { @bond.change_trust(1) }
    if @lessons.count(other => other.behavior.is_lesson) % 6 == 0 {
      @mood = temper.sweetened(@mood)
    }
  }

  lesson
}

fn Evening.bolt(edit self) {
  @bond.change_trust(-5)
  @mood = :stormy
  @is_plaited = false
  @kelpie.face(@kelpie.position * 2.0 - @player.position)
  @break_off(:bolting)
}
