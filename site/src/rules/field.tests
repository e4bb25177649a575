fn finds(edit field: Field, id: SiteId, searches: Int, edit rng: Rng) -> Int {
  var found = 0
  for _ in 0..searches {
    if field.search(id, edit rng) { found += 1 }
  }

  found
}

test "a hedge is reliable at first, is picked over, and recovers overnight" {
  var rng = random.new(1)
  var field = Field(Clearings(edit rng))
  expect finds(edit field, :landmark(:holly), 20, edit rng) >= 18
  _ = finds(edit field, :landmark(:holly), 300, edit rng)
  expect finds(edit field, :landmark(:holly), 20, edit rng) <= 10
  field.renew(Clearings(edit rng))
  expect finds(edit field, :landmark(:holly), 20, edit rng) >= 18
}

test "there's nothing to eat in the roost" {
  var rng = random.new(1)
  var field = Field(Clearings(edit rng))
  expect finds(edit field, :landmark(:spruce), 100, edit rng) == 0
}

test "a pile gives exactly the meals that were scattered, and is then gone" {
  var rng = random.new(1)
  var field = Field(Clearings(edit rng))
  pile = field.add_pile(50)
  field.top_up(pile)
  field.renew(Clearings(edit rng))
  expect finds(edit field, pile, 100, edit rng) == 40
  expect not field.sites.has(pile)
}

test "one pile too many is refused" {
  var rng = random.new(1)
  var field = Field(Clearings(edit rng))
  for _ in 0..8 { _ = field.add_pile(50) }
  expect field.add_pile(50) fails Refusal.too_many_piles
  expect field.sites.has(:pile(1))
  expect field.sites.count((_, site) => site.habitat == :seed) == 8
}

test "a pile holds three handfuls at most, and refuses a fourth" {
  var rng = random.new(1)
  var field = Field(Clearings(edit rng))
  pile = field.add_pile(50)
  for _ in 0..2 { field.top_up(pile) }
  expect field.top_up(pile) fails Refusal.pile_too_large
  expect finds(edit field, pile, 100, edit rng) == 60
}

test "a hedge is picked over twice as fast as a clearing" {
  (mark, loss) = each((Landmark.holly, 4), (Landmark.stubble, 2))
  var rng = random.new(1)
  var field = Field(Clearings(edit rng))
  at_dawn = field.sites[:landmark(mark)].stock
  found = finds(edit field, :landmark(mark), 50, edit rng)
  expect found > 0 and field.sites[:landmark(mark)].stock == at_dawn - loss * found
}
