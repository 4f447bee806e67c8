// Where the parts of the battery are in the picture. Lengths are in cells, measured from the top
// left corner of the graphite electrode.
import shading { Camera2d, Vec2, saturate, vec2 }
import ../grid

pub const separator_left: F32 = F32(grid.electrode_columns)
pub const cathode_left: F32 = F32(grid.columns)
pub const cathode_right: F32 = cathode_left + 22
pub const bottom: F32 = F32(grid.rows)
pub const foil_width: F32 = 3
pub const wire_y: F32 = -6

pub const camera = Camera2d { top_left: vec2(-5, -10), size: vec2(160, 92) }

// `uv` runs from (0, 0) to (1, 1) across the picture.
pub fn from_picture(uv: Vec2) -> Vec2 { camera.top_left + uv * camera.size }

// The signed distance from a rectangle with round corners, which is negative inside it.
pub fn box_distance(at: Vec2, top_left: Vec2, bottom_right: Vec2, rounding: F32) -> F32 {
  beyond =
    (at - (top_left + bottom_right) / 2).map(F32.abs) - (bottom_right - top_left) / 2 + rounding
  beyond.map(side => max(side, 0)).length() + min(max(beyond.x, beyond.y), 0) - rounding
}

// How much of a pixel a shape covers, given the signed distance from its edge.
pub fn coverage(distance: F32, pixel_size: F32) -> F32 { saturate(0.5 - distance / pixel_size) }
