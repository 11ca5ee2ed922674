fn honest_whims(trust: Trust, mood: Mood) -> Int {
  var count = 0
  for whim in 0..100 { count += Int(means_well(trust, mood, whim)) }
  count
}

test "both trust and mood make honesty likelier" {
  expect honest_whims(0, :stormy) == 2
  expect honest_whims(0, :placid) == 24
  expect honest_whims(100, :stormy) == 52
  expect honest_whims(100, :placid) == 74
}

test "counting the warnings always tells a trick" (
  trust: Trust,
  mood: Mood,
  whim: Whim,
  seed: u32,
  is_plaited: Bool,
) {
  var rng = random.new(seed)
  offer = Offer.decide(trust, mood, whim, edit rng, is_plaited: is_plaited)
  expect offer.is_honest == (offer.signs().count(sign => sign.is_warning) < 2)
}

test "without a plait, every other sign turns up in honest offers and in tricks" {
  whim: Whim = each(0, 99)
  var rng = random.new(1), seen = Set<Sign>()
  for _ in 0..200 {
    for sign in Offer.decide(50, :curious, whim, edit rng).signs() { seen.add(sign) }
  }

  expect seen.size == 12 and not seen.has(:tail_plaited)
}

test "a plaited trick warns with its ears and its weight, and an honest offer with one at most" {
  (whim, expected) = each<(Whim, List<(Bool, Bool)>)>(
    (99, [(true, true)]),
    (0, [(false, false), (false, true), (true, false)]),
  )

  var rng = random.new(1), seen = List<(Bool, Bool)>()
  for _ in 0..200 {
    offer = Offer.decide(50, :curious, whim, edit rng, is_plaited: true)
    expect offer.tail == :tail_plaited
    warnings = (offer.ears.is_warning, offer.weight.is_warning)
    if not seen.has(warnings) { seen.push(warnings) }
  }

  expect seen.sorted() == expected
}
