// Helpers for the tests that ask what's drawn where. They go by the painter's own strokes.
import shading { Vec2, mix, vec2 }
import ../scene/figure { Figure }
import ../scene/ground
import ../scene/lens { Lens, scale_at }
import ./birds
import ./brush { Brush, Stroke }
import ./light { Light }
import ./litter
import ./plants

// The field on a wide screen, a small phone upright and sideways, and the most cramped and the most
// stretched of windows.
pub const windows: List<Lens> = [
  Lens(960, 660),
  Lens(320, 290),
  Lens(568, 150),
  Lens(400, 600),
  Lens(600, 400),
  Lens(300, 2000),
  Lens(3000, 400),
]

pub fn seed(place: Vec2, meals: Int, lens: Lens) -> List<Stroke> {
  var pen = Brush()
  litter.pile(edit pen, place, meals, lens)
  pen.strokes
}

pub fn bird(shown: Figure) -> List<Stroke> {
  var pen = Brush()
  birds.paint(edit pen, shown, Light(0, 0, 0))
  pen.strokes
}

// The middle and the radius of each end of a stroke, in the picture.
pub fn ends(stroke: Stroke, lens: Lens) -> List<(Vec2, F32)> {
  (base, scale) = (lens.project(stroke.root), scale_at(stroke.root))
  [(stroke.from, stroke.radii.x), (stroke.to, stroke.radii.y)].map(((at, radius)) => {
    (base + at * vec2(1, -1) * scale, radius * scale)
  })
}

const trunk: Vec2 = ground.plot(:spruce).center

// How far the boughs reach to the left and the right in any wind, in each half unit of height.
const silhouette: List<(F32, F32)> = measure_the_spruce()

fn measure_the_spruce() -> List<(F32, F32)> {
  var rows = List.filled(104, (F32(0), F32(0)))

  // The first three strokes are the trunk and its roots.
  for stroke in plants.strokes().filter(stroke => stroke.root == trunk)[3..] {
    for step in 0..=4 {
      t = F32(step) / 4
      (at, radius) = (stroke.from.mix(stroke.to, t), mix(stroke.radii.x, stroke.radii.y, t))
      reach = radius + stroke.sway * at.y
      for row in row_of(at.y - radius)..=row_of(at.y + radius) {
        rows[row] = (min(rows[row].0, at.x - reach), max(rows[row].1, at.x + reach))
      }
    }
  }

  rows
}

fn row_of(height: F32) -> Int { (height * 2).to_int_clamped(0, 103) }

// Says whether a dot in the picture touches the boughs, or the gaps between them.
pub fn is_on_the_boughs(middle: Vec2, radius: F32, lens: Lens) -> Bool {
  at = (middle - lens.project(trunk)) * vec2(1, -1) / scale_at(trunk)
  reach = radius / scale_at(trunk)
  silhouette[row_of(at.y - reach)..row_of(at.y + reach) + 1].any(((left, right)) => {
    left < right and left - reach < at.x < right + reach
  })
}

pub fn is_clear_of_the_boughs(strokes: [Stroke], lens: Lens) -> Bool {
  strokes.all(stroke => {
    not ends(stroke, lens).any(((middle, radius)) => is_on_the_boughs(middle, radius, lens))
  })
}

const holly: List<Stroke> =
  plants.strokes().filter(stroke => { stroke.root.x < 47 and stroke.root.y > 48 })

pub fn is_on_the_holly(place: Vec2, lens: Lens) -> Bool {
  holly.any(leaf => {
    ends(leaf, lens)
      .any(((middle, radius)) => (lens.project(place) - middle).length() < radius + 0.3)
  })
}
