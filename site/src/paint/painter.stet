// Draws the world, from far to near.
import browser
import graphics
import shading { black }
import ../rules/night
import ../scene/world { World }
import ./lens { Lens }
import ./light { Light }
import ./sky
import ./snow

// A shader's clock starts over this often, since an F32 grows too coarse to animate by.
const clock_seconds = 3600.0

pub fn draw(world: World, canvas: HTMLCanvasElement) {
  frame = graphics.Frame.new(canvas)
  lens = Lens(F32(frame.width), F32(frame.height))
  cold = F32(world.winter.forecast) / night.coldest_forecast
  light = Light(world.phase(), cold, F32(world.time % clock_seconds))
  frame.render_to_screen(black, (edit pass) => {
    pass.camera = lens.camera()
    pass.fill(pixel => {
      point = pixel.position_2d()
      if point.y < lens.horizon() {
        sky.color_at(point, lens, light)
      } else {
        snow.color_at(point, 0, lens, light)
      }
    })
  })
}
