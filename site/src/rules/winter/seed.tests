fn piles(winter: Winter) -> List<Int> {
  winter.field.sites.filter((id, _) => id is :pile(_)).map((_, site) => Int(site.stock))
}

fn advance_to(edit winter: Winter, time: Str) {
  while clock.label(winter.tick) != time { _ = winter.advance() }
}

test "only the last handful can be taken back, and only once" {
  var winter = each(Winter(1), Winter.of_spell(1))
  expect not winter.can_take_back()
  first = winter.scatter(:new_pile(4))
  _ = winter.scatter(:new_pile(100))
  _ = winter.scatter(:top_up(first))
  winter.take_back()
  expect piles(winter) == [20, 20] and winter.today.handfuls == 2 and not winter.can_take_back()
}

test "a bird that chose a pile which is taken back gets no meal, pays, and chooses again" {
  var winter = Winter.of_spell(1)
  advance_to(edit winter, "11:00")
  pile = winter.scatter(:new_pile(4))
  while winter.birds.all(member => member.place().site != pile) { _ = winter.advance() }
  (seat, before) = ((winter.tick - 1) % 24, winter.birds)
  winter.take_back()
  expect winter.birds == before and before[seat].place().site == pile

  for _ in 0..flock_size { _ = winter.advance() }
  (was, now) = (before[seat], winter.birds[seat])
  expect now.reserve.eaten == was.reserve.eaten and now.fat() == was.fat() - 2 - was.fat() / 80
  expect now.plan.from == was.plan.from + 1 and now.place().site is :landmark(_)
  line = until_dawn(edit winter)
  expect (line.handfuls, line.meals, winter.sack) == (0, 0, some(20))
}

test "a handful can be taken back for just as long as the birds leave 20 meals in its pile" {
  var winter = each(Winter(1), Winter.of_spell(1))
  thrown = each(1, 2, 3)
  advance_to(edit winter, "11:00")
  pile = winter.scatter(:new_pile(4))
  for _ in 1..thrown { _ = winter.scatter(:top_up(pile)) }
  while piles(winter) is [meals] {
    expect winter.can_take_back() == (meals >= 20)
    if meals >= 20 {
      var undone = copy winter
      undone.take_back()
      expect piles(undone) == [meals - 20].filter(left => left > 0)
      expect (undone.today.handfuls, undone.today.meals) == (thrown - 1, 20 * thrown - meals)
      expect undone.sack == winter.sack.map(_ => 21 - thrown)
    }

    _ = winter.advance()
  }

  expect not winter.can_take_back() and winter.today.day == 1
}

test "a night's handful can be taken back until the dawn writes it in the journal" {
  var winter = each(Winter(1), Winter.of_spell(1))
  advance_to(edit winter, "20:00")
  _ = winter.scatter(:new_pile(4))
  while winter.is_night() {
    expect winter.can_take_back()
    _ = winter.advance()
  }

  expect piles(winter) == [20] and not winter.can_take_back()
  _ = winter.scatter(:new_pile(100))
  winter.take_back()
  expect piles(winter) == [20]
  expect (winter.journal.lines[0].handfuls, winter.today.handfuls) == (1, 0)
}
