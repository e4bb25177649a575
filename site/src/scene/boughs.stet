// What the spruce's boughs are in front of. That depends on the window, since the ground stretches
// and the tree doesn't.
import shading { Vec2, vec2 }
import ./ground { spruce_height, spruce_reach }
import ./lens { Lens, scale_at }

// The lowest needles hang at this height, and the longest stick out this far past `spruce_reach`.
const lowest = 2.4
const fringe = 2

// Says whether the picture would have any of a thing on the boughs. It's on the snow within
// `spread` of `place`. `bulk` is how far it reaches to each side and upward, at the scale of that
// place.
pub fn overlap(
  lens: Lens,
  place: Vec2,
  spread: Vec2 = Vec2.zero(),
  bulk: Vec2 = Vec2.zero(),
) -> Bool {
  size = bulk * scale_at(place)
  top_left = on_the_tree(lens.project(place - spread) - size, lens)
  bottom_right = on_the_tree(lens.project(place + spread) + vec2(size.x, 0), lens)
  reach = spruce_reach(max(bottom_right.y, lowest)) + fringe
  top_left.y > lowest
    and bottom_right.y < spruce_height + 1
    and top_left.x < reach
    and bottom_right.x > -reach
}

// Measures a point in the picture sideways and upward from the foot of the trunk, at its scale.
fn on_the_tree(point: Vec2, lens: Lens) -> Vec2 {
  trunk = ground.plot(:spruce).center
  (point - lens.project(trunk)) * vec2(1, -1) / scale_at(trunk)
}
