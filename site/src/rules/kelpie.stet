// The kelpie's body, and how it chooses what to do next.
import random { Rng }
import ./habits { Behavior, Habits }
import ./player { Player }
import ./pressure { Stance }
import ./shore
import ./vector { Vector, xy }

// This is how near it means to come, in meters.
const arms_length = 2.0

pub const brush_reach = 2.6

const amble_speed = 0.55

// How the pressure of the moment strikes it.
pub type Nerves = at_ease | pressed | afraid

pub data Kelpie {
  position: Vector,
  velocity: Vector = Vector {},
  // This is 1 when it faces along the beach to the right, and -1 to the left.
  facing: F64 = -1.0,
  behavior: Behavior = :stand,
  // It keeps up one behavior for a few seconds, which is a bout.
  bout_left_ms: Int = 0,
}

pub fn Kelpie.distance_to(self, player: Player) -> F64 { (player.position - @position).length() }

pub fn Kelpie.sense(self, player: Player) -> Stance {
  offset = player.position - @position
  Stance {
    distance_cm: u16((offset.length() * 100.0).to_int_clamped(0, 10_000)),
    heading: player.heading(@position),
    pace: player.intent.pace,
    is_looking: player.intent.is_looking,
    is_behind: offset.x * @facing < -0.5,
    blocks_loch: offset.y < -0.8,
    holds_brush: player.intent.holds_brush,
  }
}

pub fn Kelpie.face(edit self, point: Vector) {
  if (point.x - @position.x).abs() > 0.05 { @facing = (point.x - @position.x).sign() }
}

// Turns toward `target` and goes there, and returns whether it has arrived.
pub fn Kelpie.run_to(edit self, target: Vector, speed: F64, seconds: F64) -> Bool {
  @face(target)
  way = target - @position
  @velocity = way.resized(min(speed, way.length() / seconds))
  @position += @velocity * seconds
  way.length() <= speed * seconds
}

// The place `gap` meters to the player's left or right, on the kelpie's own side if there's room.
pub fn Kelpie.place_beside(self, player: Player, gap: F64) -> Vector {
  offset = xy(if @position.x < player.position.x { -gap } else { gap }, 0.0)
  near = player.position + offset
  shore.in_range(if shore.in_range(near).x == near.x { near } else { player.position - offset })
}

fn Kelpie.place_away_from(self, player: Player) -> Vector {
  shore.in_range(@position + xy(if @position.x < player.position.x { -3.0 } else { 3.0 }, 0.0))
}

fn Kelpie.can(self, behavior: Behavior, player: Player) -> Bool {
  match behavior {
    :approach => @distance_to(player) > brush_reach
    :accept_brush => player.intent.holds_brush and @distance_to(player) <= brush_reach
    :shy => (@place_away_from(player) - @position).length() > 0.6
    :stand | :graze | :rear => true
  }
}

// How likely a behavior is, next to the others. The stronger its habit, the more it's repeated.
table urge(nerves: Nerves, behavior: Behavior, strength: habits.Strength) -> Int {
  :afraid  | :shy or :rear | _ => strength + 1
  :afraid  | _             | _ => 0
  _        | :accept_brush | _ => strength + 70
  :at_ease | :graze        | _ => strength + 30
  :at_ease | :shy or :rear | _ => strength / 4
  _        | _             | _ => strength
}

fn Kelpie.choose(self, habits: Habits, nerves: Nerves, player: Player, edit rng: Rng) -> Behavior {
  urges = Behavior.all.map(behavior => {
    if not @can(behavior, player) { return 0.0 }

    // It's less likely to do the same thing twice running, so that it goes on trying answers.
    F64(urge(nerves, behavior, habits.strength(behavior)))
      * (if behavior == @behavior { 0.25 } else { 1.0 })
  })

  Behavior.all[rng.weighted(urges) else return :stand]
}

// Carries on with its behavior, or starts another if the bout is over.
pub fn Kelpie.act(
  edit self,
  habits: Habits,
  nerves: Nerves,
  player: Player,
  ms: Int,
  edit rng: Rng,
) {
  @bout_left_ms -= ms
  has_lost_brush = @behavior == :accept_brush and not @can(:accept_brush, player)
  has_been_met = @behavior == :approach and @distance_to(player) < arms_length
  if @bout_left_ms <= 0 or has_lost_brush or has_been_met {
    @face(player.position)
    @behavior = @choose(habits, nerves, player, edit rng)
    @bout_left_ms = rng.between(2600, 3600)
  }

  target = match @behavior {
    :approach | :accept_brush => @place_beside(player, arms_length)
    :shy => @place_away_from(player)
    :stand | :graze | :rear => @position
  }

  // It paces itself to be moving for the whole bout, or an approach would end by looking like a
  // stand.
  speed = min(amble_speed, (target - @position).length() * 1000.0 / F64(@bout_left_ms))
  seconds = F64(ms) / 1000.0
  way = target - @position
  step = way.resized(min(speed * seconds, way.length()))
  next = shore.around(player.position, @position, @position + step, shore.in_range)
  @velocity = (next - @position) / seconds
  @position = next
}

// Halts and turns to the player. It stands for a moment before it tries anything else.
pub fn Kelpie.settle(edit self, player: Player) {
  @face(player.position)
  @velocity = Vector {}
  @behavior = :stand
  @bout_left_ms = 1200
}
