// Draws the world, from far to near.
import browser
import gpu
import graphics { RenderPass, Texture }
import shading { black, transparent }
import ../rules/clock { Seat }
import ../rules/night
import ../scene/lens { Lens }
import ../scene/world { World }
import ./birds
import ./brush { Brush, Stroke }
import ./hawks
import ./light { Light }
import ./litter
import ./plants
import ./sky
import ./snow
import ./snowfall { Flake }
import ./tracks

// A shader's clock starts over this often, since an F32 grows too coarse to animate by.
const clock_seconds = 3600.0

// This is all that's kept on the GPU, so the world loses nothing if the GPU is taken away.
pub type Painter { plants: gpu.Buffer<Stroke>, flakes: gpu.Buffer<Flake> }

pub fn Painter.new() -> Painter {
  Painter { plants: gpu.Buffer.of(plants.strokes()), flakes: snowfall.flakes() }
}

pub fn Painter.draw(self, world: World, followed: Seat, canvas: HTMLCanvasElement) {
  var frame = graphics.Frame.new(canvas)
  lens = Lens(F32(frame.width), F32(frame.height))
  cold = F32(world.winter.forecast) / night.coldest_forecast
  light = Light(world.phase(), cold, F32(world.time % clock_seconds))
  actors = gpu.Buffer.of(moving_strokes(world, followed, lens, light))

  (width, height) = (frame.width.ceil_div(2), frame.height.ceil_div(2))
  shadows = frame.render_to_texture(width, height, transparent, format: :r8, (edit pass) => {
    pass.camera = lens.camera()
    brush.draw_shadows(edit pass, @plants, lens, light)
    brush.draw_shadows(edit pass, actors, lens, light)
  })

  frame.render_to_screen(black, (edit pass) => {
    pass.camera = lens.camera()
    draw_backdrop(edit pass, shadows, lens, light)
    tracks.draw(edit pass, gpu.Buffer.of(world.tracks), lens, light)
    brush.draw(edit pass, @plants, lens, light)
    brush.draw(edit pass, actors, lens, light)
    snowfall.draw(edit pass, @flakes, lens, light)
  })
}

fn draw_backdrop(edit pass: RenderPass, shadows: Texture, lens: Lens, light: Light) {
  pass.fill(pixel => {
    point = pixel.position_2d()
    if point.y < lens.horizon() { return sky.color_at(point, lens, light) }
    snow.color_at(point, shadows.sample(pixel.uv).r, lens, light)
  })
}

fn moving_strokes(world: World, followed: Seat, lens: Lens, light: Light) -> List<Stroke> {
  var pen = Brush()
  for (place, meals) in world.piles() { litter.pile(edit pen, place, meals, lens) }
  for bird in world.figures.sorted_by(figure => figure.spot().place.y) {
    birds.paint(edit pen, bird, light)
  }

  birds.mark(edit pen, world.figures[followed])
  if world.hawk is some(hawk) { hawks.paint(edit pen, hawk) }
  for speck in world.specks { litter.speck(edit pen, speck) }
  pen.strokes
}
