import ../rules/clock
import ./ground { Spot }

type Pixels = Int where 1 <= it <= 8192

// Says whether the picture has this spot, and this much room all round it.
fn Lens.holds(self, spot: Spot, room: F32) -> Bool {
  scale = scale_at(spot.place)
  at = @project(spot.place) + spot.lift * vec2(1, -1) * scale
  margin = room * scale
  margin <= at.x <= @size.x - margin and margin <= at.y <= @size.y - margin
}

test "a picture of any shape has the spruce's tip, each roosting bird and its marker" (
  width: Pixels,
  height: Pixels,
) {
  lens = Lens(F32(width), F32(height))
  expect lens.holds(Spot { place: ground.plot(:spruce).center }.raised(ground.spruce_height), 0)
  for seat in clock.seats {
    expect lens.holds(ground.perch(seat).raised(2), 2)
    expect lens.holds(ground.perch(seat).raised(6), 1)
  }
}

test "a touch finds the place that's drawn there, however many pixels the screen has for each" (
  width: Pixels,
  height: Pixels,
) {
  (touched, drawn) = (Lens(F32(width), F32(height)), Lens(F32(3 * width), F32(3 * height)))
  for place in [vec2(9, 4.5), vec2(88, 55), vec2(151, 75.5)] {
    on_screen = drawn.project(place) / drawn.pixel / 3
    expect (touched.ground_at(on_screen * touched.pixel) - place).length() < 0.01
  }
}
