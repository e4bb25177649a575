// Everything that stands on the snow or flies over it is made of tapered strokes. So one shader
// draws it all, and another draws all of its shadows.
import gpu
import graphics { RenderPass }
import shading { Quad, Rgb, Rgba, Vec2, direction, mix, saturate, sin, smoothstep, vec2, white }
import ../scene/lens { Lens, scale_at }
import ./light { Light }

// `from` and `to` are measured from the place `root` on the ground, with y running up. `sway` is
// how much the wind bends it, and at a `glow` of 1.0 it's as bright by night as by day.
pub data Stroke { root: Vec2, from: Vec2, to: Vec2, radii: Vec2, color: Rgba, sway: F32, glow: F32 }

// Where and how a brush's strokes are set down. A `facing` of -1.0 mirrors them.
pub data Pose {
  root: Vec2,
  lift: Vec2 = Vec2.zero(),
  size: F32 = 1,
  facing: F32 = 1,
  tilt: F32 = 0,
  sway: F32 = 0,
  glow: F32 = 0,
  alpha: F32 = 1,
}

pub type Brush { pub readonly strokes: List<Stroke> = [], pub pose: Pose }

pub fn Brush.new() -> Brush { Brush { pose: Pose { root: Vec2.zero() } } }

pub fn Brush.line(edit self, from: Vec2, to: Vec2, thick: F32, thin: F32, color: Rgb) {
  @strokes.push(Stroke {
    root: @pose.root,
    from: @pose.place(from),
    to: @pose.place(to),
    radii: vec2(thick, thin) * @pose.size,
    color: color.with_alpha(@pose.alpha),
    sway: @pose.sway,
    glow: @pose.glow,
  })
}

pub fn Brush.dot(edit self, at: Vec2, radius: F32, color: Rgb) {
  @line(at, at, radius, radius, color)
}

fn Pose.place(self, at: Vec2) -> Vec2 {
  @lift + at.rotate(direction(@tilt)) * vec2(@facing, 1) * @size
}

// ## On the GPU

// A stroke as it lies in the picture.
data Mark { from: Vec2, to: Vec2, radii: Vec2 }

// `up` is the way that one unit of height points in the picture.
fn Stroke.mark(self, up: Vec2, lens: Lens, light: Light) -> Mark {
  (base, scale) = (lens.project(@root), scale_at(@root))
  bent_up = up + vec2(sin(light.time * 1.3 + @root.x * 0.11) * @sway, 0)
  Mark {
    from: base + (vec2(@from.x, 0) + bent_up * @from.y) * scale,
    to: base + (vec2(@to.x, 0) + bent_up * @to.y) * scale,
    radii: @radii * scale,
  }
}

fn Mark.quad(self, margin: F32) -> Quad {
  // A dot needs a little length, to give its quad a direction.
  Quad.stroke(@from, @to + vec2(0.001, 0), max(@radii.x, @radii.y) + margin)
}

// How much of a point the mark covers, if its edge fades over `blur` on each side.
fn Mark.coverage(self, point: Vec2, blur: F32) -> F32 {
  span = @to - @from
  t = saturate((point - @from).dot(span) / max(span.length_squared(), 1e-6))
  smoothstep(blur, -blur, (point - @from - span * t).length() - mix(@radii.x, @radii.y, t))
}

pub fn draw(edit pass: RenderPass, strokes: gpu.Buffer<Stroke>, lens: Lens, light: Light) {
  up = vec2(0, -1)
  pass.draw_quads(
    strokes,
    :alpha,
    stroke => stroke.mark(up, lens, light).quad(lens.pixel),
    (pixel, stroke) => {
      coverage = stroke.mark(up, lens, light).coverage(pixel.position_2d(), lens.pixel * 0.7)
      lit = stroke.color.rgb() * light.colors.tint.mix(white, stroke.glow)
      lit.with_alpha(stroke.color.a * coverage)
    },
  )
}

const shadow_blur = 0.3

// Shadows are drawn on a texture of their own, so that two don't add up where they cross.
pub fn draw_shadows(edit pass: RenderPass, strokes: gpu.Buffer<Stroke>, lens: Lens, light: Light) {
  up = light.shadow()
  pass.draw_quads(
    strokes,
    :max,
    stroke => stroke.mark(up, lens, light).quad(shadow_blur),
    (pixel, stroke) => {
      coverage = stroke.mark(up, lens, light).coverage(pixel.position_2d(), shadow_blur)
      white.opaque() * (coverage * stroke.color.a / (1 + max(stroke.from.y, 0) * 0.02))
    },
  )
}
