import ./bond { Bond }

test "a trial opens at 60, and allows a quarter of a second a point, or three seconds at least" {
  habits = Habits { approach: 59, stand: 60, accept_brush: 15 }
  expect Trial.all.filter(trial => trial.is_open(habits)) == [:stay]
  expect Trial.all.map(trial => trial.attention_ms(habits)) == [9750, 10_000, 3000]
  expect Trial.stay.attention_ms(Habits { ..habits, graze: 52 }) == 3000
  expect Trial.stay.attention_ms(Habits { ..habits, rear: 47 }) == 3250
}

test "a tie between vices goes to ignoring, then to shying, then to rearing" {
  expect strongest_vice(Habits { graze: 30, shy: 30, rear: 30 }) == :graze
  expect strongest_vice(Habits { graze: 30, shy: 29, rear: 30 }) == :graze
  expect strongest_vice(Habits { graze: 29, shy: 30, rear: 30 }) == :shy
  expect strongest_vice(Habits { graze: 29, shy: 29, rear: 30 }) == :rear
}

test "only the first pass of each trial earns trust, and only a quicker one sets a time" {
  var bond = Bond { trust: 40 }
  for ms in [u32(12_500), 9000, 11_000] { bond.pass(:lead, ms) }
  expect bond == Bond { trust: 45, best_times: BestTimes { lead: 9000 } }
  bond.pass(:groom, 8000)
  expect bond == Bond { trust: 50, best_times: BestTimes { lead: 9000, groom: 8000 } }
}

test "a save from before the trials keeps its progress, and has none passed" {
  saved = `{"evenings":7,"trust":90,"has_crossed":true,`
    + `"habits":{"approach":100,"stand":100,"accept_brush":100}}`
  habits = Habits { approach: 100, stand: 100, accept_brush: 100 }
  bond = json.decode<Bond>(saved)
  expect bond == Bond { evenings: 7, trust: 90, has_crossed: true, habits }
  expect not Trial.all.any(trial => bond.has_passed(trial))
}
