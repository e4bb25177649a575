test "a fat bird flies more slowly than a lean one" {
  var rng = random.new(1)
  start = Spot { place: vec2(80, 40) }
  var lean = Figure(start, 20), heavy = Figure(start, 220)
  lean.send(:sit(ground.perch(9)), edit rng)
  heavy.send(:sit(ground.perch(9)), edit rng)
  expect heavy.move.seconds > lean.move.seconds * 1.5
}
