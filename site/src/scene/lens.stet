// How the ground is laid out in the picture. The ground stretches to fill a window of any shape,
// but what stands on it keeps its proportions.
import shading { Camera2d, Vec2, mix, sqrt, vec2 }
import ./ground

const picture_area = 15_000

// With less height or width than this, the birds in the spruce would be over the edge.
const shortest_side = 100
const sky_share = 0.27

// `pixel` is the width of one pixel, in the picture's units.
pub data Lens { size: Vec2, pixel: F32 }

// No picture is narrower than this, and none is lower.
pub const tightest: Lens = Lens { size: vec2(shortest_side, shortest_side), pixel: 1 }

pub fn Lens.new(width: F32, height: F32) -> Lens {
  usual = sqrt(picture_area / max(width * height, 1))
  pixel = max(usual, shortest_side / max(min(width, height), 1))
  Lens { size: vec2(width, height) * pixel, pixel }
}

pub fn Lens.camera(self) -> Camera2d { Camera2d { top_left: Vec2.zero(), size: @size } }

pub fn Lens.horizon(self) -> F32 { @size.y * sky_share }

fn Lens.stretch(self) -> Vec2 { (@size - vec2(0, @horizon())) / ground.size }

pub fn Lens.project(self, place: Vec2) -> Vec2 { place * @stretch() + vec2(0, @horizon()) }

pub fn Lens.ground_at(self, point: Vec2) -> Vec2 { (point - vec2(0, @horizon())) / @stretch() }

// Nearer things look larger.
pub fn scale_at(place: Vec2) -> F32 { mix(0.78, 1.25, place.y / ground.size.y) }
