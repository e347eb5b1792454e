// How the plot is seen from across the valley: its depth is foreshortened, and the sky is above it.
import ../rules/plot { Spot }

pub const width = 1200.0
pub const height = 700.0

const left = 50.0
const top = 168.0
const across = 0.5
const down = 0.35

// Anything that's drawn in centimeters inside this transform lies flat on the plot.
pub const on_the_ground = "translate({left} {top}) scale({across} {down})"

pub fn x(spot: Spot) -> F64 { left + F64(spot.x) * across }
pub fn y(spot: Spot) -> F64 { top + F64(spot.y) * down }

// The transform for something that stands upright at a spot.
pub fn standing_at(spot: Spot) -> Text { "translate({x(spot).to_fixed(1)} {y(spot).to_fixed(1)})" }

// The spot that's nearest to a point, which is given in fractions of the picture's sides.
pub fn spot_at(from_left: F64, from_top: F64) -> Spot {
  Spot.nearest(
    ((from_left * width - left) / across).to_int_clamped(0, plot.width),
    ((from_top * height - top) / down).to_int_clamped(0, plot.depth),
  )
}
