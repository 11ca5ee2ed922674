test "a reward strengthens that behavior and no other" {
  var habits = Habits {}
  expect habits.reinforce(:shy, 0) == 8
  expect habits == Habits { shy: 24 }
}

test "rewards on one evening teach less and less" {
  var habits = Habits {}, gains = List<Int>()
  for earlier in 0..8 { gains.push(habits.reinforce(:stand, earlier)) }
  expect gains == [8, 6, 5, 4, 3, 2, 1, 1]
}

test "a habit stops at full strength" {
  var habits = Habits { approach: 97 }
  expect habits.reinforce(:approach, 0) == 3
  expect habits.reinforce(:approach, 1) == 0
}

test "vices fade overnight, and lessons are kept" {
  var habits = Habits { approach: 50, graze: 50, rear: 11 }
  habits.sleep()
  expect habits == Habits { approach: 50, graze: 40, rear: 10 }
}

expect Habits { stand: 80 }.has_learned(:stand)
expect not Habits { stand: 79 }.has_learned(:stand)
