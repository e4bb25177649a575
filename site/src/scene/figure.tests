test "a fat bird flies more slowly than a lean one" {
  var rng = random.new(1)
  start = Spot { place: vec2(80, 40) }
  var lean = Figure(start, 20), heavy = Figure(start, 220)
  lean.send(:sit(ground.perch(9)), edit rng)
  heavy.send(:sit(ground.perch(9)), edit rng)
  expect heavy.move.seconds > lean.move.seconds * 1.5
}

test "from whichever side it comes, a bird at a pile stays within `straying` of its place" {
  var rng = random.new(1)
  stand = vec2(80, 40)
  for side in 0..48 {
    var bird = Figure(Spot { place: stand + direction(F32(side) * pi / 24) * 30 }, 100)
    bird.send(:feed(vec2(90, 40), stand), edit rng)
    for _ in 0..300 {
      _ = bird.step(0.02, 100, edit rng)
      away = bird.spot().place - stand
      expect bird.move.gait == :flying
        or (away.x.abs() <= straying.x and away.y.abs() <= straying.y)
    }
  }
}
