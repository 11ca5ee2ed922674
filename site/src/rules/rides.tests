import random
import ./bond { Bond }
import ./fixtures { run }
import ./habits { Habits }
import ./player { Intent }
import ./pressure { Pace }
import ./temper

const schooled = Habits { approach: 80, stand: 80, accept_brush: 80 }
const all_passed = BestTimes { lead: 9000, stay: 9000, groom: 9000 }

fn offered(is_honest: Bool, bond: Bond) -> Evening {
  var rng = random.new(1)
  offer = Offer.decide(bond.trust, :curious, if is_honest { 0 } else { 99 }, edit rng)
  Evening { ..Evening.begin(bond, 1), phase: :offering(offer), offer_shown_ms: 1000 }
}

fn wait(edit evening: Evening, seconds: Int) {
  run(edit evening, Intent {}, 1000 * seconds, moment_ms: 50)
}

test "it offers a ride early on the first evening, and waits for an answer" (seed: u8) {
  var evening = Evening.begin(Bond {}, seed)
  wait(edit evening, 100)
  expect evening.phase is :offering(_) and 25_000 <= evening.elapsed_ms < 29_000
}

fn honest_of_500(trust: temper.Trust, mood: temper.Mood) -> Int {
  var count = 0
  for seed in 0..500 {
    var evening = Evening { ..Evening.begin(Bond { trust }, seed), mood }
    plan_offer(edit evening)
    if evening.phase is :sidling(offer) and offer.is_honest { count += 1 }
  }

  count
}

test "an offer goes by the trust and the mood of the moment" {
  expect honest_of_500(0, :stormy) < 25
  expect 90 < honest_of_500(0, :placid) < 150
  expect 230 < honest_of_500(100, :stormy) < 290
}

test "the offer that it sidles up with is the one that it makes, whatever the player does" (
  seed: u8,
  pace: Pace,
) {
  var evening = Evening.begin(Bond { trust: 70 }, seed)
  wait(edit evening, 10)
  plan_offer(edit evening)
  :sidling(planned) = copy evening.phase else panic("It has planned nothing.")
  charge = Intent { direction: xy(1.0, 0.0), pace, is_looking: true }
  for _ in 0..220 {
    _ = evening.advance(charge, 50)
    expect evening.phase == :sidling(planned) or evening.phase == :offering(planned)
  }

  expect evening.phase == :offering(planned)
}

test "each answer has its own consequence, and only the first counts" {
  (is_honest, is_accepted, trust, read_right, is_over) = each(
    (false, true, 44, 0, true),
    (false, false, 53, 1, false),
    (true, false, 47, 0, false),
    (true, true, 56, 1, false),
  )

  var evening = offered(is_honest, Bond { trust: 50 })
  answer(edit evening, is_accepted)
  answer(edit evening, not is_accepted)
  wait(edit evening, 10)
  carry_on(edit evening)
  expect evening.bond.trust == trust and evening.bond.known_signs.size == 3
  expect evening.bond.offers == 1 and evening.bond.offers_read_right == read_right
  expect evening.bond.soakings == Int(is_over)
  expect if is_over { evening.phase is :over(_) } else { evening.phase == :working }
  expect (evening.player.position == shore.on_beach(evening.player.position)) == (not is_over)
}

fn crosses(is_honest: Bool, bond: Bond) -> Bool {
  var evening = offered(is_honest, bond)
  answer(edit evening, true)
  evening.bond.has_crossed
}

test "crossing the loch takes every lesson, every trial, enough trust and an honest offer" {
  ready = Bond { trust: 75, habits: schooled, best_times: all_passed }
  expect crosses(true, ready)
  expect not crosses(false, ready)
  expect not crosses(true, Bond { ..ready, trust: 74 })
  expect not crosses(true, Bond { ..ready, habits: Habits { ..schooled, approach: 79 } })
  expect not crosses(true, Bond { ..ready, habits: Habits { ..schooled, stand: 79 } })
  expect not crosses(true, Bond { ..ready, habits: Habits { ..schooled, accept_brush: 79 } })
  expect not crosses(true, Bond { ..ready, best_times: BestTimes { ..all_passed, lead: none } })
  expect not crosses(true, Bond { ..ready, best_times: BestTimes { ..all_passed, stay: none } })
  expect not crosses(true, Bond { ..ready, best_times: BestTimes { ..all_passed, groom: none } })
}

test "until the third trial, an honest ride stays on the beach and offers come no quicker" {
  habits = Habits { approach: 100, stand: 100, accept_brush: 100 }
  var bond = Bond { trust: 90, habits, has_crossed: each(false, true) }
  for passes in 0..=3 {
    if passes > 0 { bond.pass(trials.Trial.all[passes - 1], 9000) }
    var evening = offered(true, bond)
    answer(edit evening, true)
    expect evening.phase.verdict()?.outcome == (if passes == 3 { :crossed } else { :carried })
    expect is_due(Evening { ..evening, elapsed_ms: 12_000 }) == (passes == 3)
  }
}

test "a plaited kelpie gives an honest ride with its plait on, and the sign is noted" {
  var evening = Evening { ..Evening.begin(Bond { trust: 65 }, 1), is_plaited: true }
  wait(edit evening, 10)
  while not (evening.phase is :sidling(offer) and offer.is_honest) { plan_offer(edit evening) }
  wait(edit evening, 10)
  answer(edit evening, true)
  wait(edit evening, 10)
  expect evening.phase is :judged(verdict) and verdict.outcome == :carried
  carry_on(edit evening)
  expect evening.is_plaited and evening.bond.trust == 71
  expect evening.bond.known_signs.filter(sign => sign.part == :tail) == [:tail_plaited]
}
