// Where things are in the picture of the belfry.
import ../rules/bells { Bell }

// A place in the picture, which is `width` by `height` at whatever size it's drawn.
pub data PicturePoint { x: F64, y: F64 }

pub const width = 960.0
pub const height = 384.0
pub const axle_y = 170.0

// In a bell's own units.
pub const wheel_radius = 17.5

// How far the rope comes down for each degree that its bell is raised.
pub const rope_per_degree = 0.7

pub fn axle_x(bell: Bell) -> F64 { 160.0 + 320.0 * F64(Int(bell)) }

// The size in the picture of one of a bell's units. All three are drawn to the same scale.
pub fn scale(bell: Bell) -> F64 { F64(bell.unit) * 0.92 }
