// Plants each landmark. The strokes never change, so they're made once and kept on the GPU.
import random { Rng }
import shading { Vec2, vec2 }
import ../rules/field { Landmark }
import ../scene/ground { between }
import ./brush { Brush, Pose, Stroke }
import ./trees
import ./weeds

const bushes_per_hedge = 13

pub fn strokes() -> List<Stroke> {
  var rng = random.new(7), pen = Brush()
  plants = Landmark.all.flat_map(mark => poses(mark, edit rng).map(pose => (mark, pose)))
  for (mark, pose) in plants.sorted_by(((_, pose)) => pose.root.y) {
    pen.pose = pose
    match mark {
      :spruce => trees.spruce(edit pen, edit rng)
      :holly => trees.holly(edit pen, edit rng)
      :hawthorn => trees.hawthorn(edit pen, edit rng)
      :bramble => trees.bramble(edit pen, edit rng)
      :thistles => weeds.thistle(edit pen, edit rng)
      :stubble => weeds.stubble(edit pen, edit rng)
      :teasels => weeds.teasel(edit pen, edit rng)
    }
  }

  pen.strokes
}

fn poses(mark: Landmark, edit rng: Rng) -> List<Pose> {
  plot = ground.plot(mark)
  match mark {
    :spruce => [Pose { root: plot.center, sway: 0.004 }]
    :holly | :hawthorn | :bramble => List.filled_by(bushes_per_hedge, bush => {
      t = F32(bush) / (bushes_per_hedge - 1)
      root = plot.along(t) + vec2(0, between(-0.8, 0.8, edit rng))
      Pose { root, size: between(0.6, 0.95, edit rng) + t * (1 - t) * 1.3, sway: 0.012 }
    })
    :stubble => List.filled_by(70, _ => Pose { root: plot.somewhere_inside(edit rng), sway: 0.05 })
    :thistles | :teasels =>
      List.filled_by(24, _ => Pose { root: plot.somewhere_inside(edit rng), sway: 0.06 })
  }
}
