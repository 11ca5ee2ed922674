import ./player { Intent }

const kelpie = Kelpie { position: xy(0.0, 2.0), behavior: :graze }
const far_off = Player { position: xy(-5.0, 2.0) }

// How many of a thousand choices are `behavior`.
fn share(behavior: Behavior, habits: Habits, nerves: Nerves, player: Player) -> Int {
  var rng = random.new(7), count = 0
  for _ in 0..1000 {
    count += Int(kelpie.choose(habits, nerves, player, edit rng) == behavior)
  }

  count
}

test "it repeats what has been rewarded, good or bad" {
  behavior: Behavior = each(:approach, :stand, :graze, :shy, :rear)
  var habits = Habits {}
  for _ in 0..8 { _ = habits.reinforce(behavior, 0) }
  expect share(behavior, habits, :pressed, far_off)
    > 2 * share(behavior, Habits {}, :pressed, far_off)
}

test "fear drives out everything that it has learned" {
  habits = Habits { approach: 100, stand: 100 }
  expect share(:shy, habits, :afraid, far_off) + share(:rear, habits, :afraid, far_off) == 1000
}

test "it only takes a brush that's held out within reach" {
  intent = Intent { holds_brush: true }
  near = Player { position: xy(-2.0, 2.0) }
  expect share(:accept_brush, Habits {}, :pressed, Player { ..near, intent }) > 400
  expect share(:accept_brush, Habits {}, :pressed, near) == 0
  expect share(:accept_brush, Habits {}, :pressed, Player { ..far_off, intent }) == 0
}

test "its feet do what its behavior says" {
  (behavior, meters) =
    each((Behavior.approach, "4.45"), (Behavior.shy, "5.55"), (Behavior.stand, "5.00"))
  var moved = Kelpie { ..kelpie, behavior, bout_left_ms: 3000 }, rng = random.new(1)
  for _ in 0..20 { moved.act(Habits {}, :pressed, far_off, 50, edit rng) }
  expect moved.distance_to(far_off).to_fixed(2) == meters
}

test "it feels a player who is behind it, or between it and the loch" {
  expect kelpie.sense(far_off) == Stance { distance_cm: 500 }
  expect kelpie.sense(Player { position: xy(3.0, 2.0) })
    == Stance { distance_cm: 300, is_behind: true }
  expect kelpie.sense(Player { position: xy(-2.0, 0.5) })
    == Stance { distance_cm: 250, blocks_loch: true }
}

test "a bout ends early once it makes no sense, so that it can't be rewarded" {
  behavior: Behavior = each(:approach, :accept_brush)
  var met = Kelpie { ..kelpie, behavior, bout_left_ms: 3000 }, rng = random.new(1)
  met.act(Habits {}, :pressed, Player { position: xy(-1.8, 2.0) }, 20, edit rng)
  expect met.behavior != behavior
}
