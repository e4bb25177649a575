// Falling snow. The flakes have no state, since the time alone says where each one is.
import gpu
import graphics { RenderPass }
import shading { Quad, Vec2, fract, mix, random, sin, smoothstep, vec2, white }
import ../scene/lens { Lens }
import ./light { Light }

// Each field runs from 0.0 to 1.0. A flake only falls when the snow is heavier than its `shyness`.
pub data Flake { start: Vec2, nearness: F32, shyness: F32 }

pub fn flakes() -> gpu.Buffer<Flake> {
  gpu.Buffer.of(List.filled_by(1400, k => Flake {
    start: vec2(random(4 * k), random(4 * k + 1)),
    nearness: random(4 * k + 2).powi(3),
    shyness: random(4 * k + 3),
  }))
}

pub fn draw(edit pass: RenderPass, flakes: gpu.Buffer<Flake>, lens: Lens, light: Light) {
  heaviness = max(0.03 + light.cold.powi(3) * 0.45, 4 * light.fresh_snow * (1 - light.fresh_snow))
  color = light.colors.tint.mix(white, 0.4)
  pass.draw_quads(
    flakes,
    :alpha,
    flake => flake.quad(lens, light.time),
    (pixel, flake) => {
      roundness = smoothstep(0.5, 0.1, (pixel.uv - 0.5).length())
      color.with_alpha(roundness * smoothstep(0, 0.05, heaviness - flake.shyness) * 0.8)
    },
  )
}

fn Flake.quad(self, lens: Lens, time: F32) -> Quad {
  fallen = time * mix(0.025, 0.1, @nearness)
  flutter = vec2(sin(time + @start.y * 90), 0)
  at = (@start + vec2(0.3, 1) * fallen).map(fract) * lens.size + flutter
  Quad.square(at, mix(0.16, 0.55, @nearness))
}
