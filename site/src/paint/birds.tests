import random
import ../rules/fat { max_fat }
import ../scene/ground { Spot }
import ./picture

test "as it stands, hops and pecks, the fattest bird is drawn within `figure.bulk` of its feet" {
  var rng = random.new(1), bird = Figure(Spot { place: vec2(80, 40) }, max_fat)
  bird.send(:feed(vec2(90, 40), vec2(80, 40)), edit rng)
  for _ in 0..1000 {
    _ = bird.step(0.02, max_fat, edit rng)
    if bird.move.gait == :flying { continue }
    for stroke in picture.bird(bird) {
      for (end, radius) in [(stroke.from, stroke.radii.x), (stroke.to, stroke.radii.y)] {
        expect end.x.abs() + radius <= figure.bulk.x and end.y + radius <= figure.bulk.y
      }
    }
  }
}
