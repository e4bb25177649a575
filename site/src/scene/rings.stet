// Birds stand in rings round a pile, so that they can be counted and the seed can be seen. This is
// only for show, and they all share the pile's exposure.
import math { tau }
import shading { Vec2, direction, vec2 }
import ./ground
import ./spruce

// How far apart birds stand, across the field and toward the viewer. Other lengths here are
// multiples of this.
const elbow_room: Vec2 = vec2(8, 5.5)
const inner_radius: F32 = 1.5

// A bird hides the snow behind it, so the rings are centered a little in front of their pile.
const forward: Vec2 = vec2(0, 1.8)

// A bird at this pile takes a free place in the innermost ring that has one, on the side that it
// comes from. `piles` are all that lie on the snow, and `taken` is where other birds stand.
pub fn free_place(pile: Vec2, from: Vec2, piles: [Vec2], taken: [Vec2]) -> Vec2 {
  for ring in 0..24 {
    free = places(pile, ring).filter(place => {
      is_in_sight(place)
        and spruce.leaves_room(place, pile)
        and piles.all(other => are_apart(place, other + forward, inner_radius))
        and taken.all(other => are_apart(place, other, 1))
    })

    if free.min_by(place => (place - from).length().to_int_clamped()) is some(place) {
      return place
    }
  }

  panic("the rings cover the field, which has room for many flocks")
}

fn places(pile: Vec2, ring: Size) -> List<Vec2> {
  count = 9 + 6 * ring
  List.filled_by(count, i => {
    outward = direction(tau * (F32(i) / F32(count) + 0.25))
    pile + forward + outward * elbow_room * (inner_radius + F32(ring))
  })
}

// The slack is for rounding, since neighboring rings are exactly one apart.
fn are_apart(a: Vec2, b: Vec2, distance: F32) -> Bool {
  ((a - b) / elbow_room).length() > distance - 0.01
}

fn is_in_sight(place: Vec2) -> Bool {
  margin = elbow_room.x * 0.7
  margin < place.x < ground.size.x - margin and 1 < place.y < ground.size.y - 1
}
