// One evening on the beach, from the kelpie's coming ashore until dark.
import random { Rng }
import ./attempts { Failure }
import ./bond { Bond }
import ./habits { Behavior, full_strength }
import ./kelpie { Kelpie, Nerves }
import ./offer { Offer }
import ./player { Intent, Player }
import ./pressure { Pressure, Stance, Tension, eases_off, noticed_pressure }
import ./rides { Verdict }
import ./steps { Step }
import ./temper { Mood }
import ./trials { Trial }
import ./vector { Vector, xy }

// The light only fades while the player is free to work, or in a trial.
pub const daylight_ms = 70_000

// Pressure beyond its tolerance builds alarm, and at this much the kelpie bolts.
const bolting_alarm = 45_000

// It comes ashore this many meters from the player, where it feels next to nothing.
const landing_gap = 7.0

// This far out, the water is over its ears.
const deep_water = -5.0

pub type Phase =
  | waiting
  | arriving
  | working
  | on_trial(step: Step, spent_ms: Int)
  // It has passed a trial in this time, and has taken that trial's shape.
  | shifted(trial: Trial, ms: u32)
  | bolting
  // It has made up its mind, and is walking over to make the offer.
  | sidling(Offer)
  | offering(Offer)
  | riding(verdict: Verdict, goal: Vector)
  | judged(Verdict)
  | leaving
  // It holds the verdict if a ride ended the evening.
  | over(Verdict?)

pub fn Phase.verdict(self) -> Verdict? {
  match self {
    :riding(verdict, _) | :judged(verdict) => verdict
    :over(verdict) => verdict
    else => none
  }
}

// What one release taught.
pub data Lesson { behavior: Behavior, gain: Int }

pub data Evening {
  bond: Bond,
  trust_at_dusk: Int,
  mood: Mood,
  phase: Phase,
  kelpie: Kelpie,
  rng: Rng,
  player: Player = Player {},
  tension: Tension = Tension {},
  alarm: Int = 0,
  elapsed_ms: Int = 0,
  last_offer_ms: Int? = none,
  // This is how long the latest offer's signs have been showing.
  offer_shown_ms: Int = 0,
  lessons: List<Lesson> = [],
  last_lesson_ms: Int = 0,
  shape_shown_ms: Int = 0,
  // This is why a trial last failed, if the work hasn't been taken up afresh since.
  failure: Failure? = none,
  failed_at_ms: Int = 0,
  // The plait in its tail is here and not in the bond, so that it goes with the evening.
  is_plaited: Bool = false,
}

// The scene before play, with the kelpie watching from the shallows.
pub fn Evening.awaited(bond: Bond) -> Evening {
  claim result.bond == bond and result.phase == :waiting and not result.is_plaited

  kelpie = Kelpie { position: xy(0.5, -0.6) }
  Evening {
    bond,
    trust_at_dusk: bond.trust,
    mood: :curious,
    phase: :waiting,
    kelpie,
    rng: random.new(0),
  }
}

pub fn Evening.begin(take bond: Bond, seed: Int) -> Evening {
  spec before = old bond.habits

  // The night strengthens no habit, and takes away no lesson and no trust.
  claim every behavior: Behavior {
    result.bond.habits.strength(behavior) <= before.strength(behavior)
  }

  claim every lesson: Behavior {
    if lesson.is_lesson {
      result.bond.habits.strength(lesson) == before.strength(lesson)
    }
  }

  claim result.bond.trust == old bond.trust

  // It neither passes a trial nor forgets one.
  claim result.bond.best_times == old bond.best_times

  // It comes ashore with no offer in mind, and no hold to be released from.
  claim result.phase == :arriving and result.tension == Tension {} and result.lessons.is_empty()

  // Every evening begins without a plait, whatever has been passed.
  claim not result.is_plaited

  var rng = random.new(seed)
  mood = if bond.evenings == 0 { Mood.impish } else { Mood.all[rng.below(Mood.all.size)] }
  bond.evenings += 1
  bond.habits.sleep()
  kelpie = Kelpie { position: xy(5.0, deep_water) }
  Evening { trust_at_dusk: bond.trust, bond, mood, phase: :arriving, kelpie, rng }
}

pub fn Evening.tolerance(self) -> Int { temper.tolerance(@bond.trust, @mood) }

pub fn Evening.nerves(self) -> Nerves {
  if @tension.pressure > @tolerance() { return :afraid }
  if @tension.pressure >= noticed_pressure { :pressed } else { :at_ease }
}

// How far the light has gone, from 0 at dusk to 1 at dark.
pub fn Evening.darkness(self) -> F64 { min(1.0, F64(@elapsed_ms) / F64(daylight_ms)) }

// How much a behavior has been strengthened this evening.
pub fn Evening.taught(self, behavior: Behavior) -> Int {
  @lessons.filter(lesson => lesson.behavior == behavior).sum(lesson => lesson.gain)
}

// The player once they've followed `intent` for a moment.
spec fn Evening.player_after(self, intent: Intent, ms: Int) -> Player {
  var player = @player
  holds_brush = intent.holds_brush and @bond.allows_brush()
  player.walk(Intent { ..intent, holds_brush }, @kelpie.position, F64(ms) / 1000.0)
  player
}

// Their stance then, if the kelpie stays where it is.
pub spec fn Evening.stance_after(self, intent: Intent, ms: Int) -> Stance {
  @kelpie.sense(@player_after(intent, ms))
}

// The pressure that any easing in that moment is measured from. A step that isn't the player's own
// counts as already taken, which leaves only their gaze, pace and brush to ease it.
spec fn Evening.pressure_before(self, intent: Intent, ms: Int) -> Pressure {
  (now, next) = (@kelpie.sense(@player), @stance_after(intent, ms))
  if intent.is_own_step { return now.pressure() }
  Stance {
    ..next,
    pace: now.pace,
    is_looking: now.is_looking,
    holds_brush: now.holds_brush,
  }.pressure()
}

// Whether that moment's step takes them farther from it, by more than a rounding error.
spec fn Evening.goes_farther(self, intent: Intent, ms: Int) -> Bool {
  @kelpie.distance_to(@player_after(intent, ms)) > @kelpie.distance_to(@player) + 1e-12
}

// What a moment of `intent` makes of a trial's step, once both of them have moved.
spec fn Evening.progress_after(self, step: Step, intent: Intent, ms: Int) -> steps.Progress {
  var moved = self
  moved.walk(intent, F64(ms) / 1000.0)
  step.guide(edit moved.kelpie, moved.player, F64(ms) / 1000.0)
  step.after(moved.kelpie, moved.player, ms)
}

// Lets a moment pass, and returns what was learned if the player released the pressure in it.
pub fn Evening.advance(edit self, intent: Intent, ms: Int) -> Lesson? {
  require ms > 0
  spec before = old @bond.habits
  spec doing = old @kelpie.behavior
  spec stance = (old self).stance_after(intent, ms)
  spec felt = stance.pressure()
  spec is_on_trial = old @phase is :on_trial(_, _)
  spec keeps_retreating = old @player.is_retreating and (old self).goes_farther(intent, ms)
  spec felt_before = (old self).pressure_before(intent, ms)
  spec has_eased_off = eases_off(old @tension, felt_before, felt)

  // Releasing pressure strengthens only the behavior happening at that moment.
  claim every other: Behavior {
    other == doing or @bond.habits.strength(other) == before.strength(other)
  }

  claim if result is some(lesson) {
    lesson.behavior == doing
      and @bond.habits.strength(doing) == before.strength(doing) + lesson.gain
      and (lesson.gain > 0 or before.strength(doing) == full_strength)
  }

  // It never learns anything behind the player's back.
  claim if result is none { @bond.habits == before }

  // What the page reports is what was learned.
  claim @lessons == (if result is some(lesson) { old @lessons + [lesson] } else { old @lessons })

  // There's a lesson exactly when the player eases off after a hold.
  claim (result is not none)
    == (old @phase == :working and old @tension.held_ms >= 1500 and has_eased_off)

  // No step teaches that the player didn't choose. It takes a change of gaze, pace or brush.
  claim if result is not none and not intent.is_own_step {
    intent.is_looking != old @player.intent.is_looking
      or intent.pace != old @player.intent.pace
      or stance.holds_brush != old @player.intent.holds_brush
  }

  // The hold builds for as long as the kelpie feels pressure that isn't eased, and at no other
  // time. Giving ground starts it again, unless it's already whole. Only the player's own moves
  // during that hold count toward a fall.
  spec gives_ground = stance.heading == :away or keeps_retreating
  spec is_holding =
    felt >= 30 and not has_eased_off and (not gives_ground or old @tension.held_ms >= 1500)
  claim if old @phase == :working and @phase == :working and is_holding {
    @tension.held_ms == min(old @tension.held_ms + ms, 1500)
      and @tension.slack == max(0, old @tension.slack + felt_before - felt)
  } else if old @phase == :working or is_on_trial {
    @tension.held_ms == 0 and @tension.slack == 0
  } else {
    @tension == old @tension
  }

  // A retreat lasts from a lesson until a step that goes no farther, or the halt for an offer. It
  // begins with no hold and never makes one, whatever the kelpie makes of its steps.
  spec goes_on = result is not none or keeps_retreating
  claim if old @phase == :working {
    @player.is_retreating == (goes_on and @phase is not :sidling(_))
  }

  claim if is_on_trial or old @phase is :arriving | :bolting | :leaving {
    @player.is_retreating == keeps_retreating
  }

  claim if result is not none or (keeps_retreating and old @tension.held_ms == 0) {
    @tension.held_ms == 0
  }

  // The player gets time to teach, since only a fright, the dark or an offer stops the work.
  claim @elapsed_ms
    == old @elapsed_ms + (if old @phase == :working or is_on_trial { ms } else { 0 })
  claim if old @phase == :working {
    match @phase {
      :working => @alarm < bolting_alarm
      :bolting => felt > (old self).tolerance() or old @alarm >= bolting_alarm
      :leaving => @elapsed_ms >= 70_000
      :sidling(_) => @elapsed_ms >= (old @last_offer_ms else 0) + 12_000
      else => false
    }
  }

  // An offer that's showing was decided at an earlier moment, and hasn't changed since.
  claim if @phase is :offering(offer) {
    old @phase == :sidling(offer) or old @phase == :offering(offer)
  }

  // An offer is decided once, as the work stops, by the trust and the mood of that moment.
  claim if @phase is :sidling(offer) and old @phase != :sidling(offer) {
    old @phase == :working and offer.trust == @bond.trust and offer.mood == @mood
  }

  // Its tail's sign is the plait exactly when there is one.
  claim if @phase is :sidling(offer) and old @phase != :sidling(offer) {
    (offer.tail == :tail_plaited) == @is_plaited
  }

  // Once decided, it's neither changed nor withdrawn, and time never answers for the player.
  claim match old @phase {
    :sidling(offer) => @phase == :sidling(offer) or @phase == :offering(offer)
    :offering(offer) => @phase == :offering(offer)
    else => true
  }

  // Its signs count as showing from the moment that it's made, and no sooner.
  claim if @phase is :offering(_) {
    @offer_shown_ms == (if old @phase is :offering(_) { old @offer_shown_ms + ms } else { 0 })
  }

  claim @phase.verdict() == (old @phase).verdict() and @bond.has_crossed == old @bond.has_crossed
  claim old @phase == :working or is_on_trial or (@bond == old @bond and @mood == old @mood)

  // No trial changes a habit, and nor does the shape that follows one.
  claim if old @phase is :on_trial(_, _) | :shifted(_, _) { @bond.habits == before }

  // A trial is passed, or goes on, exactly when the kelpie is unafraid, there's still light, and
  // its attention lasts. Otherwise it has failed, which costs only light unless the kelpie bolts.
  claim if old @phase is :on_trial(step, earlier_ms) {
    spec spent_ms = earlier_ms + ms
    spec allowed_ms = step.trial().attention_ms(before)
    spec is_calm_and_light = felt <= (old self).tolerance() and @elapsed_ms < 70_000
    spec progress = (old self).progress_after(step, intent, ms)
    if is_calm_and_light and progress is :finished and spent_ms <= allowed_ms {
      @phase is :shifted(trial, time) and trial == step.trial() and time == spent_ms
    } else if @phase == :bolting {
      felt > (old self).tolerance() or old @alarm >= bolting_alarm
    } else if is_calm_and_light and progress is :next(next) and spent_ms < allowed_ms {
      identical(@phase, :on_trial(next, spent_ms)) and @bond == old @bond and @mood == old @mood
    } else {
      @phase is :working | :leaving and @bond == old @bond and @mood == old @mood
    }
  } else {
    @phase is not :on_trial(_, _) and (@phase is not :shifted(_, _) or @phase == old @phase)
  }

  // No pass is ever won from a kelpie that's afraid or has lost interest, or in the dark.
  claim if @bond.best_times != old @bond.best_times {
    old @phase is :on_trial(step, earlier_ms)
      and felt <= (old self).tolerance()
      and @elapsed_ms < 70_000
      and earlier_ms + ms <= step.trial().attention_ms(before)
  }

  // Nothing else puts a pass or a time in the notebook, and nothing takes one out.
  claim every other: Trial {
    if is_on_trial and @phase is :shifted(trial, time) and trial == other {
      @bond.best_times.ms(trial) == min(time, (old @bond.best_times).ms(trial) else time)
    } else {
      @bond.best_times.ms(other) == (old @bond.best_times).ms(other)
    }
  }

  // The shape lasts three seconds, and only then is it back at work, where an offer may come.
  claim if @phase is :shifted(_, _) and is_on_trial { @shape_shown_ms == 0 }
  claim if old @phase is :shifted(_, _) {
    @shape_shown_ms == old @shape_shown_ms + ms
      and @phase == (if @shape_shown_ms >= 3000 { :working } else { old @phase })
  }

  // The tail is plaited exactly from a pass of Groom until the next bolt.
  claim if is_on_trial and @phase is :shifted(:groom, _) {
    @is_plaited
  } else if @phase == :bolting and old @phase != :bolting {
    not @is_plaited
  } else {
    @is_plaited == old @is_plaited
  }

  seconds = F64(ms) / 1000.0
  match copy @phase {
    :working => return @work(intent, ms)
    :on_trial(step, spent_ms) => @undergo(step, spent_ms, intent, ms)
    :shifted(_, _) => attempts.show_shape(edit self, ms)
    :arriving | :bolting | :leaving => {
      @walk(intent, seconds)
      @travel(seconds)
    }
    :sidling(offer) => rides.sidle(edit self, offer, seconds)
    :offering(_) => @offer_shown_ms += ms
    :riding(verdict, goal) => rides.ride(edit self, verdict, goal, seconds)
    :waiting | :judged(_) | :over(..) => {}
  }

  none
}

fn Evening.walk(edit self, intent: Intent, seconds: F64) {
  holds_brush = intent.holds_brush and @bond.allows_brush()
  @player.walk(Intent { ..intent, holds_brush }, @kelpie.position, seconds)
}

// Moves the kelpie between the loch and the beach.
fn Evening.travel(edit self, seconds: F64) {
  ahead = @kelpie.position.x + @kelpie.facing * 2.0
  match @phase {
    :arriving => if @kelpie.run_to(@kelpie.place_beside(@player, landing_gap), 1.9, seconds) {
      @resume_work()
    }
    :bolting => {
      _ = @kelpie.run_to(xy(ahead, deep_water), 4.5, seconds)
      if @kelpie.position.y < -3.0 { @phase = :arriving }
    }
    :leaving => {
      _ = @kelpie.run_to(xy(ahead, 2.0 * deep_water), 2.0, seconds)
      if @kelpie.position.y < deep_water { @phase = :over(none) }
    }
    else => {}
  }
}

pub fn Evening.resume_work(edit self) {
  @kelpie.settle(@player)
  @phase = :working
  @failure = none
}

// Whatever pressure was on is forgotten, since the player didn't release it.
pub fn Evening.break_off(edit self, phase: Phase) {
  @phase = phase
  @tension = Tension {}
  @alarm = 0
}

// Stops a player who didn't choose to stop, as when the game is paused.
pub fn Evening.interrupt(edit self) {
  // It teaches nothing, and changes nothing but the player's walk and the hold.
  claim identical(self, Evening { ..old self, player: @player, tension: @tension })
  claim identical(@player.position, old @player.position)

  // Someone who was standing still keeps their hold. Anyone else stops with none, so that the next
  // moment can't be a release, and their gaze, pace and brush stay as they were.
  claim if old @player.intent.direction == Vector {} {
    identical(self, old self)
  } else {
    @tension.held_ms == 0
      and @tension.slack == 0
      and identical(@player.intent, Intent { ..old @player.intent, direction: Vector {} })
  }

  if @player.intent.direction == Vector {} { return }
  @player.stop()
  @tension = Tension { pressure: @tension.pressure }
}

// The player moves first, so a release is credited to the behavior that they were looking at.
fn Evening.work(edit self, intent: Intent, ms: Int) -> Lesson? {
  var earlier = @kelpie.sense(@player)
  @walk(intent, F64(ms) / 1000.0)
  stance = @kelpie.sense(@player)

  // A step that isn't the player's own is like one of the kelpie's, and eases nothing.
  if not intent.is_own_step { earlier = stance.in_manner_of(earlier) }
  (before, after) = (earlier.pressure(), stance.pressure())
  is_release = @tension.feel(before, after, @player.is_giving_ground(@kelpie.position), ms)
  lesson = if is_release { some(@learn()) } else { none }

  is_between_bouts = @kelpie.bout_left_ms <= ms
  @kelpie.act(@bond.habits, @nerves(), @player, ms, edit @rng)
  @bear(after, ms)
  if @alarm >= bolting_alarm {
    @bolt()
  } else if @elapsed_ms >= daylight_ms {
    @break_off(:leaving)
  } else if is_between_bouts and rides.is_due(self) {
    rides.plan_offer(edit self)
  }

  lesson
}

// A trial tests and doesn't teach, so the pressure is felt but never held.
fn Evening.undergo(edit self, step: Step, spent_ms: Int, intent: Intent, ms: Int) {
  seconds = F64(ms) / 1000.0
  @walk(intent, seconds)
  @tension = Tension { pressure: @kelpie.sense(@player).pressure() }
  step.guide(edit @kelpie, @player, seconds)
  @bear(@tension.pressure, ms)
  attempts.judge(edit self, step, spent_ms + ms, ms)
  if @alarm >= bolting_alarm { @bolt() } else if @elapsed_ms >= daylight_ms { @break_off(:leaving) }
}

// The alarm rises or ebbs, and the light fades.
fn Evening.bear(edit self, pressure: Pressure, ms: Int) {
  @alarm = max(0, @alarm + ms * alarm_rate(pressure - @tolerance()))
  @elapsed_ms += ms
}

// A little too much pressure leaves a few seconds to back off, but a charge leaves none.
fn alarm_rate(excess: Int) -> Int {
  if excess > 0 { 10 + excess * excess / 4 } else { -15 }
}

fn Evening.learn(edit self) -> Lesson {
  behavior = @kelpie.behavior
  earlier = @lessons.count(lesson => lesson.behavior == behavior)
  lesson = Lesson { behavior, gain: @bond.habits.reinforce(behavior, earlier) }
  @lessons.push(lesson)
  @last_lesson_ms = @elapsed_ms
  @player.is_retreating = true
  if behavior.is_lesson {
    if earlier < 5 { @bond.change_trust(1) }
    if @lessons.count(other => other.behavior.is_lesson) % 6 == 0 {
      @mood = temper.sweetened(@mood)
    }
  }

  lesson
}

fn Evening.bolt(edit self) {
  @bond.change_trust(-5)
  @mood = :stormy
  @is_plaited = false
  @kelpie.face(@kelpie.position * 2.0 - @player.position)
  @break_off(:bolting)
}

// A plait changes no habit, and neither trust nor mood: any moment leaves them the same with one as
// without. The game never calls this, which is only here to be proved.
pub fn plait_is_for_looks(evening: Evening, intent: Intent, ms: Int) -> Bool {
  require ms > 0
  claim result

  var plaited = Evening { ..evening, is_plaited: true }
  var plain = Evening { ..evening, is_plaited: false }
  _ = plaited.advance(intent, ms)
  _ = plain.advance(intent, ms)
  prove plaited.bond == plain.bond and plaited.mood == plain.mood by {
    unfold Evening.advance
    cases evening.phase
  }

  plaited.bond == plain.bond and plaited.mood == plain.mood
}
