// Where things are. A place on the ground has x from left to right, and y from the horizon toward
// the viewer.
import shading { Vec2, vec2 }

pub const size: Vec2 = vec2(160, 80)
