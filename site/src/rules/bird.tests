fn hatch(reserves: Fat) -> (Bird, Field, Rng) {
  var rng = random.new(3)
  land = Field(field.Clearings(edit rng))
  bird = Bird("Pip", reserves, 12, edit rng)
  (bird, land, rng)
}

test "a meal in a hedge adds seven, the turn takes two, and the bird thinks better of the hedge" {
  var (bird, land, rng) = hatch(20)
  bird.begin_turn(0, 12, land, edit rng)
  expect bird.place().habitat == :hedge
  expect bird.end_turn(edit land, edit rng) == 7
  expect bird.fat() == 25
  expect bird.experience.prospects[bird.choice].luck > bird.place().luck
}

test "a bird leaves a hedge that has been picked bare" {
  var (bird, land, rng) = hatch(20)
  bird.begin_turn(0, 12, land, edit rng)
  favorite = bird.place().site
  for _ in 0..5000 { _ = land.search(favorite, edit rng) }
  expect bird.end_turn(edit land, edit rng) == 0
  bird.begin_turn(1, 12, land, edit rng)
  expect bird.place().site != favorite
}

test "a bird with time in hand flees from the open, which costs it its meal and one dash" {
  var (bird, land, rng) = hatch(50)
  bird.begin_turn(17, 12, land, edit rng)
  expect bird.see_hawk()
  expect not bird.see_hawk()
  expect (bird.activity, bird.fat()) == (:hiding, 48)
  expect bird.end_turn(edit land, edit rng) == 0
  expect bird.fat() == 46
}

test "a bird in a hedge feeds on under a hawk, and stays warier until it has slept it off" {
  var (bird, land, rng) = hatch(20)
  bird.begin_turn(0, 12, land, edit rng)
  _ = bird.see_hawk()
  expect (bird.activity, bird.fat()) == (:busy, 20)
  expect bird.experience.wariness > bird.experience.temperament
  for _ in 0..3 { bird.greet_dawn(edit rng) }
  expect bird.experience.wariness == bird.experience.temperament
}

test "a hungry bird finds seed near cover, and forgets it once it's gone" {
  var (bird, land, rng) = hatch(40)
  pile = land.add_pile(12)
  for _ in 0..20 { bird.begin_turn(22, 12, land, edit rng) }
  expect bird.place().site == pile
  for _ in 0..field.handful { _ = land.search(pile, edit rng) }
  bird.begin_turn(23, 12, land, edit rng)
  expect bird.plan.outlook.prospects.all(prospect => prospect.site != pile)
}

test "a bird eats seed while it's there, and doesn't save it for later" {
  var (bird, land, rng) = hatch(40)
  pile = land.add_pile(4)
  for _ in 0..20 { bird.begin_turn(6, 12, land, edit rng) }
  expect bird.place().site == pile
}

test "a bird that has just seen a hawk keeps out of the open for two turns, and then goes back" {
  var (calm, land, rng) = hatch(50)
  calm.begin_turn(16, 12, land, edit rng)
  var alarmed = copy calm
  _ = alarmed.see_hawk()
  for turn in 17..=19 {
    calm.begin_turn(turn, 12, land, edit rng)
    alarmed.begin_turn(turn, 12, land, edit rng)
    expect calm.is_in_the_open()
    expect alarmed.is_in_the_open() == (turn == 19)
  }
}

test "a bird with time in hand takes seed beside a hedge, and leaves the same seed in the open" {
  exposure = each(4, 100)
  var (bird, land, rng) = hatch(40)
  pile = land.add_pile(exposure)
  for _ in 0..20 { bird.begin_turn(0, 2, land, edit rng) }
  expect (bird.place().site == pile) == (exposure == 4)
}

// ## Staying or fleeing

const thistles = Prospect {
  site: :landmark(:thistles),
  habitat: :clearing,
  exposure: 75,
  luck: 350,
}

const stubble = Prospect { site: :landmark(:stubble), habitat: :clearing, exposure: 100, luck: 420 }
const open_pile = Prospect { site: :pile(1), habitat: :seed, exposure: 100, luck: 950 }

// A bird that's busy with the best of these places.
fn feeding(reserves: Fat, turn: Turn, prospects: [Prospect], forecast: Forecast = 12) -> Bird {
  plan = Plan(Outlook { forecast, prospects, wariness: 8 }, turn)
  Bird { ..hatch(reserves).0, choice: plan.best(turn, reserves), plan, activity: :busy }
}

test "in the last turn, a bird whose only hope is a meal stays under a hawk, and searches" {
  var (_, land, rng) = hatch(90)
  var at_dusk = Set<Int>()
  for _ in 0..30 {
    var bird = feeding(90, 31, [thistles])
    _ = bird.see_hawk()
    expect (bird.activity, bird.fat()) == (:busy, 90)
    meal = bird.end_turn(edit land, edit rng)
    expect bird.fat() == if meal > 0 { 135 } else { 87 }
    _ = at_dusk.add(bird.fat())
  }

  expect at_dusk.size == 2
}

test "in the last turn, a bird at a pile flees if it can spare the meal, and stays if it can't" {
  (reserves, activity, at_dusk) = each((135, Activity.hiding, 130), (128, Activity.busy, 145))
  var (_, land, rng) = hatch(reserves)
  _ = land.add_pile(100)
  var bird = feeding(reserves, 31, [open_pile])
  _ = bird.see_hawk()
  expect bird.activity == activity
  _ = bird.end_turn(edit land, edit rng)
  expect bird.fat() == at_dusk
}

test "at any hour, a bird stays if the dash would kill it" {
  var bird = feeding(2, each(0..32), [stubble])
  _ = bird.see_hawk()
  expect (bird.activity, bird.fat()) == (:busy, 2)
}

test "a bird with no hope either way stays, and is still alarmed for its next two turns" {
  var (_, land, rng) = hatch(10)
  var bird = feeding(10, 29, [stubble], forecast: 30)
  expect not bird.see_hawk() and bird.is_risking_the_hawk()
  _ = bird.end_turn(edit land, edit rng)
  bird.begin_turn(30, 30, land, edit rng)
  expect [bird.plan.outlook.threat(30), bird.plan.outlook.threat(31)] == [250, 250]
  expect bird.is_in_the_open() and not bird.is_risking_the_hawk()
}

test "a bird at seed that's close to cover feeds on under a hawk, and one a step further out flees" {
  exposure = each(10, 11)
  var bird = feeding(150, 31, [Prospect { ..open_pile, exposure }])
  _ = bird.see_hawk()
  expect (bird.activity, bird.fat()) == if exposure == 10 { (:busy, 150) } else { (:hiding, 148) }
  expect not bird.is_risking_the_hawk()
}

// ## Its dot on the map

test "a bird that roosts with its target stays there on the map, until its first turn of the day" {
  var (_, land, rng) = hatch(139)
  var bird =
    feeding(139, 31, [Prospect { site: :landmark(:spruce), habitat: :roost, exposure: 0, luck: 0 }])
  _ = bird.end_turn(edit land, edit rng)
  for _ in 0..2 { bird.shiver(12) }
  expect (bird.fat(), bird.fat_on_the_map(), bird.plan.target(), bird.plan.from)
    == (77, 137, 137, 31)

  for _ in 0..2 { bird.shiver(12) }
  bird.greet_dawn(edit rng)
  expect (bird.fat(), bird.fat_on_the_map(), bird.plan.from) == (17, 137, 31)
  bird.begin_turn(0, 12, land, edit rng)
  expect (bird.fat_on_the_map(), bird.plan.from) == (17, 0)
}
