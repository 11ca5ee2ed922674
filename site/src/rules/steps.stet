// What each trial asks of the player, step by step, and what the kelpie does meanwhile.
import ./kelpie { Kelpie, brush_reach }
import ./player { Player }
import ./shore
import ./trials { Trial }
import ./vector { Vector, xy }

// Lengths are in meters.
pub const lead_length = 8.0
pub const following_range = 4.0
const following_gap = 2.0
const following_speed = 1.0

const mark_gap = 3.0
pub const mark_radius = 0.5

pub const brushing_ms = 2000
pub const toss_ms = 1500
pub const retreat_gap = 3.0
pub const retreats_needed = 3

pub type Step =
  // `line` is how far along the beach the line is, and `way` is 1 if that's to the right, or -1.
  | lead(line: F64, way: F64)
  | go_behind
  | come_back
  | brush(retreats: Int, brushed_ms: Int)
  | retreat(retreats: Int, tossed_ms: Int)

pub fn Step.first(trial: Trial, kelpie: Kelpie) -> Step {
  claim result.trial() == trial and result is :lead(_, _) | :go_behind | :brush(0, 0)

  way = if kelpie.position.x < 0.0 { 1.0 } else { -1.0 }
  match trial {
    :lead => :lead(kelpie.position.x + way * lead_length, way)
    :stay => :go_behind
    :groom => :brush(0, 0)
  }
}

pub fn Step.trial(self) -> Trial {
  match self {
    :lead(_, _) => :lead
    :go_behind | :come_back => :stay
    :brush(_, _) | :retreat(_, _) => :groom
  }
}

// Where the player should make for. In Groom, that's along the shore on their own side.
pub fn Step.mark(self, kelpie: Kelpie, player: Player) -> Vector {
  side = if player.position.x < kelpie.position.x { -1.0 } else { 1.0 }
  match self {
    :lead(line, _) => xy(line, kelpie.position.y)
    :go_behind => kelpie.position - xy(kelpie.facing * mark_gap, 0.0)
    :come_back => kelpie.position + xy(kelpie.facing * mark_gap, 0.0)
    :brush(_, _) => kelpie.position + xy(side * brush_reach, 0.0)
    :retreat(_, _) => kelpie.position + xy(side * retreat_gap, 0.0)
  }
}

fn is_brushing(kelpie: Kelpie, player: Player) -> Bool {
  player.intent.holds_brush and kelpie.distance_to(player) <= brush_reach
}

// Plays the kelpie's part for a moment. It has no mind of its own meanwhile.
pub fn Step.guide(self, edit kelpie: Kelpie, player: Player, seconds: F64) {
  // It only moves to be led, and never under the player's gaze. For Stay it doesn't even turn.
  claim identical(kelpie.position, old kelpie.position)
    or (self is :lead(_, _) and not player.intent.is_looking)
  claim if @trial() == :stay { identical(kelpie.facing, old kelpie.facing) }

  kelpie.behavior = :stand
  kelpie.velocity = Vector {}
  match self {
    :lead(_, _) => follow(edit kelpie, player, seconds)
    :brush(_, _) if is_brushing(kelpie, player) => {
      kelpie.face(player.position)
      kelpie.behavior = :accept_brush
    }
    else => {}
  }
}

fn follow(edit kelpie: Kelpie, player: Player, seconds: F64) {
  distance = kelpie.distance_to(player)
  if player.intent.is_looking or not (following_gap < distance <= following_range) { return }
  stride = min(following_speed * seconds, distance - following_gap)
  next = shore.in_range(kelpie.position + (player.position - kelpie.position).resized(stride))
  kelpie.face(player.position)
  kelpie.behavior = :approach
  kelpie.velocity = (next - kelpie.position) / seconds
  kelpie.position = next
}

pub type Progress = next(Step) | finished | too_slow

// What comes of a moment that has left the two of them where they are.
pub fn Step.after(self, kelpie: Kelpie, player: Player, ms: Int) -> Progress {
  spec meters = kelpie.distance_to(player)
  spec ahead = xy(kelpie.facing * 3.0, 0.0)

  // No step can be skipped, or counted without being done. The claim gives its own figures, so that
  // a slip in a constant can't change it too.
  claim match self {
    :lead(line, way) => if (kelpie.position.x - line) * way >= 0.0 {
      result is :finished
    } else {
      identical(result, :next(self))
    }
    :go_behind => result == :next(
      if (player.position - (kelpie.position - ahead)).length() <= 0.5 {
        :come_back
      } else {
        :go_behind
      }
    )
    :come_back => result
      == (if (player.position - (kelpie.position + ahead)).length() <= 0.5 {
        :finished
      } else {
        :next(:come_back)
      })
    :brush(retreats, brushed_ms) => if not (player.intent.holds_brush and meters <= 2.6) {
      result == :next(self)
    } else if brushed_ms + ms < 2000 {
      result is :next(:brush(count, total_ms)) and count == retreats and total_ms == brushed_ms + ms
    } else {
      result == :next(:retreat(retreats, 0))
    }
    :retreat(retreats, tossed_ms) => if meters > 3.0 and tossed_ms + ms <= 1500 {
      if retreats == 2 {
        result is :finished
      } else {
        result is :next(:brush(count, 0)) and count == retreats + 1
      }
    } else if tossed_ms + ms < 1500 {
      result is :next(:retreat(count, total_ms))
        and count == retreats
        and total_ms == tossed_ms + ms
    } else {
      result is :too_slow
    }
  }

  is_on_mark = (player.position - @mark(kelpie, player)).length() <= mark_radius
  match self {
    :lead(line, way) if (kelpie.position.x - line) * way >= 0.0 => :finished
    :go_behind if is_on_mark => :next(:come_back)
    :come_back if is_on_mark => :finished
    :brush(retreats, brushed_ms) if is_brushing(kelpie, player) => if brushed_ms + ms
        >= brushing_ms {
      :next(:retreat(retreats, 0))
    } else {
      :next(:brush(retreats, brushed_ms + ms))
    }
    :retreat(retreats, tossed_ms) =>
      after_toss(retreats, tossed_ms + ms, kelpie.distance_to(player) > retreat_gap)
    else => :next(self)
  }
}

fn after_toss(retreats: Int, tossed_ms: Int, is_clear: Bool) -> Progress {
  if is_clear and tossed_ms <= toss_ms {
    if retreats + 1 == retreats_needed { :finished } else { :next(:brush(retreats + 1, 0)) }
  } else if tossed_ms >= toss_ms {
    :too_slow
  } else {
    :next(:retreat(retreats, tossed_ms))
  }
}
