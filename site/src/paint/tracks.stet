// The day's footprints. Careful ones are a faint blue, and those made in the open burn hotter as
// the light runs out. The night's snow fills them all in.
import gpu
import graphics { RenderPass }
import shading { Quad, Rgb, Vec2, abs, saturate, smoothstep, srgb, vec2, white }
import ../scene/lens { Lens, scale_at }
import ../scene/world { Track }
import ./light { Light }

const careful = srgb(0x2f5cb8)
const venturing = srgb(0x7448c0)
const daring = srgb(0xc82e78)
const desperate = srgb(0xff6a1c)

fn color_of(heat: F32) -> Rgb {
  careful
    .mix(venturing, smoothstep(0.2, 0.5, heat))
    .mix(daring, smoothstep(0.55, 0.74, heat))
    .mix(desperate, smoothstep(0.76, 0.92, heat))
}

pub fn draw(edit pass: RenderPass, tracks: gpu.Buffer<Track>, lens: Lens, light: Light) {
  pass.draw_quads(
    tracks,
    :alpha,
    track => Quad.stroke(lens.project(track.from), lens.project(track.to), 0.7),
    (pixel, track) => {
      color = color_of(track.heat) * light.colors.tint.mix(white, track.heat * track.heat)
      color.with_alpha(depth_at(pixel.position_2d(), track, lens) * (1 - light.fresh_snow))
    },
  )
}

// A hop leaves two feet where it lands, and a faint furrow where the tail dragged.
fn depth_at(point: Vec2, track: Track, lens: Lens) -> F32 {
  (span, scale) = (lens.project(track.to) - lens.project(track.from), scale_at(track.to))
  (forward, offset) = (span.normalize_or_zero(), (point - lens.project(track.to)) / scale)
  (ahead, aside) = (offset.dot(forward), abs(offset.cross(forward)))
  foot = smoothstep(0.03 + lens.pixel * 0.8, 0.02, distance_to_foot(vec2(ahead, abs(aside - 0.27))))
  furrow = if -span.length() / scale < ahead < 0 { smoothstep(0.22, 0, aside) } else { 0 }
  max(foot, furrow * 0.3) * (0.42 + track.heat.powi(3) * 0.55)
}

// The foot is the same on both sides, so this is only given the half where y is positive.
fn distance_to_foot(at: Vec2) -> F32 {
  min(distance_to_toe(at + vec2(0.15, 0), vec2(0.52, 0)), distance_to_toe(at, vec2(0.24, 0.19)))
}

fn distance_to_toe(at: Vec2, toe: Vec2) -> F32 {
  (at - toe * saturate(at.dot(toe) / toe.length_squared())).length()
}
