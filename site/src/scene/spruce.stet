// The spruce's one rule: what's shown in the tree is safe from the hawk. A viewer can tell cover
// only by the picture, so no seed is shown on the boughs, and no bird that a hawk could take stands
// there. Each public function keeps one part of that, and only this file asks what's on the boughs.
import shading { Vec2, vec2 }
import ./figure
import ./ground { Cover, spruce_height, spruce_reach }
import ./lens { Lens, scale_at }

const trunk: Vec2 = ground.plot(:spruce).center

// The snow in front of the trunk, with room for a full pile.
const foot: Vec2 = trunk + vec2(0, 4.5)

// The lowest needles hang at this height, and the longest stick out this far past `spruce_reach`.
const lowest = 2.4
const fringe = 2

// The holly's bushes, as paint/trees.stet draws them, cover the snow for this far past the hedge's
// right end, and for this far behind its middle.
const holly_overhang = 5
const holly_depth = 12

// ## Seed

// A handful that would lie on the boughs falls to the foot of the trunk, and any other stays put.
pub fn let_fall(place: Vec2, spread: Vec2, lens: Lens) -> Vec2 {
  if overlaps(lens, place, spread: spread) { foot } else { place }
}

// What's aimed at the tree isn't meant for a pile that it hides.
pub fn blocks_aim(aim: Vec2, pile: Vec2, lens: Lens) -> Bool {
  overlaps(lens, aim) and overlaps(lens, pile)
}

// A pile never moves, so it may come to reach behind the tree as it grows or the window changes.
pub fn may_hide_grains(pile: Vec2, outline: Vec2, lens: Lens) -> Bool {
  overlaps(lens, pile, spread: outline)
}

pub fn hides_grain(place: Vec2, bulk: Vec2, lens: Lens) -> Bool {
  overlaps(lens, place, bulk: bulk)
}

// ## Birds

// Says whether a bird may stand here to feed at this pile.
pub fn leaves_room(place: Vec2, pile: Vec2) -> Bool {
  // The window may change while a bird stands there, and the tree hides the most in the tightest.
  if overlaps(lens.tightest, place, spread: figure.straying, bulk: figure.bulk) { return false }

  // The tree takes half of each ring at its foot, so a crowd there would spill onto the holly.
  not (pile == foot and is_on_the_holly(place))
}

fn is_on_the_holly(place: Vec2) -> Bool {
  holly = ground.plot(:holly)
  place.x < holly.along(1).x + holly_overhang and place.y > holly.center.y - holly_depth
}

// A bird that's already caught may dash for a hedge, but mustn't be seen to be seized in the tree.
pub fn allows_last_dash(cover: Cover) -> Bool { cover.mark != :spruce }

// ## The outline of the boughs

// Says whether the picture would have any of a thing on the boughs. That depends on the window,
// since the ground stretches and the tree doesn't. The thing is on the snow within `spread` of
// `place`. `bulk` is how far it reaches to each side and upward, at the scale of that place.
fn overlaps(lens: Lens, place: Vec2, spread: Vec2 = Vec2.zero(), bulk: Vec2 = Vec2.zero()) -> Bool {
  size = bulk * scale_at(place)
  top_left = on_the_tree(lens.project(place - spread) - size, lens)
  bottom_right = on_the_tree(lens.project(place + spread) + vec2(size.x, 0), lens)
  reach = spruce_reach(max(bottom_right.y, lowest)) + fringe
  top_left.y > lowest
    and bottom_right.y < spruce_height + 1
    and top_left.x < reach
    and bottom_right.x > -reach
}

// Measures a point in the picture sideways and upward from the foot of the trunk, at its scale.
fn on_the_tree(point: Vec2, lens: Lens) -> Vec2 {
  (point - lens.project(trunk)) * vec2(1, -1) / scale_at(trunk)
}
