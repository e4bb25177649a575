fn Experience.belief(self, site: SiteId) -> Prospect? {
  @prospects.first_where(prospect => prospect.site == site)
}

test "a search at a pile moves the belief about that pile a sixth of the way, and no other" {
  var rng = random.new(1)
  var land = Field(field.Clearings(edit rng)), mind = Experience(edit rng)
  (searched, other) = (land.add_pile(30), land.add_pile(30))
  for _ in 0..20 { mind.look_around(0, land, edit rng) }
  landmarks = mind.prospects.filter(prospect => prospect.site is :landmark(_))

  mind.learn(searched, false)
  expect mind.belief(searched)?.luck == 792
  mind.learn(searched, true)
  expect mind.belief(searched)?.luck == 826
  expect mind.belief(other)?.luck == 950
  expect mind.prospects.filter(prospect => prospect.site is :landmark(_)) == landmarks
}

test "about half of the birds spot a new pile at their first look, and each notes it once" {
  var rng = random.new(1)
  var land = Field(field.Clearings(edit rng)), spotted = 0
  pile = land.add_pile(90)
  for _ in 0..400 {
    var mind = Experience(edit rng)
    mind.look_around(4, land, edit rng)
    if mind.belief(pile) is not none { spotted += 1 }
    for _ in 0..30 { mind.look_around(5, land, edit rng) }
    expect mind.prospects.filter(prospect => prospect.site == pile)
      == [Prospect { site: pile, habitat: :seed, exposure: 90, luck: 950, lasts_until: 6 }]
  }

  expect 170 < spotted < 230
}

test "a night leaves a third of yesterday's lesson" {
  var rng = random.new(1)
  var unlucky = Experience(edit rng)
  var lucky = copy unlucky, same_dice = copy rng
  for _ in 0..60 {
    unlucky.learn(:landmark(:stubble), false)
    lucky.learn(:landmark(:stubble), true)
  }

  expect (unlucky.belief(:landmark(:stubble))?.luck, lucky.belief(:landmark(:stubble))?.luck)
    == (5, 995)
  unlucky.sleep(edit rng)
  lucky.sleep(edit same_dice)
  expect lucky.belief(:landmark(:stubble))?.luck
    == unlucky.belief(:landmark(:stubble)).map(seen => seen.luck + 330)
}
