type Piles = List<(u8, u8)> where 1 <= it.size <= 8

test "the whole flock finds room at one pile, wherever it and the others lie" (scattered: Piles) {
  piles = scattered.map(((x, y)) => vec2(F32(x), F32(y)) / 255 * ground.size)
  var taken = List<Vec2>()
  for _ in 0..24 {
    place = free_place(piles[0], vec2(24, 23), piles, taken)
    expect taken.all(other => (other - place).length() > 5)
    taken.push(place)
  }
}
