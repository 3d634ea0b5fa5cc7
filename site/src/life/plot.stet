// The sites where gardens are laid out. Neighboring plots overlap, and the turf settles who gets
// each patch.
import shading { Vec2, direction, floor, modulo, sqrt, vec2 }

// A garden is a rounded square about `center`, and is mown in rows that run along `axis`.
pub data Plot { center: Vec2, axis: Vec2 }

pub const plots: [Plot; _] = [
  Plot(17, 19, 0.2),
  Plot(33, 22, 1.45),
  Plot(48, 14.5, -0.2),
  Plot(64, 13.5, 1.7),
  Plot(80, 18, 0.35),
  Plot(18, 35.5, 1.65),
  Plot(34, 37.5, -0.1),
  Plot(52, 30, 1.35),
  Plot(68.5, 29.5, 0.12),
  Plot(89, 32.5, 2.1),
  Plot(19, 51, -0.05),
  Plot(38, 53, 1.6),
  Plot(54, 46.5, -0.25),
  Plot(70, 48, 1.5),
  Plot(86, 48.5, 0.15),
]

fn Plot.new(x: F32, y: F32, angle: F32) -> Plot {
  Plot { center: vec2(x, y), axis: direction(angle) }
}

// The first owners have their plots' numbers, and each successor's is greater by the plot count.
pub fn plot_number(owner: Int) -> Int { owner % plots.size }

pub fn plot_of(owner: Int) -> Plot { plots[plot_number(owner)] }

// Half the width of the garden whose edge would pass through this place.
pub fn Plot.reach_to(self, at: Vec2) -> F32 {
  offset = at - @center
  sqrt(sqrt(offset.dot(@axis).powi(4) + offset.cross(@axis).powi(4)))
}

const row_count: F32 = 9
const row_spacing: F32 = 2.3
const row_length: F32 = 20
pub const route_length: F32 = row_count * row_length

// The place that a mower reaches after this distance, going up one row and down the next.
pub fn Plot.along_rows(self, distance: F32) -> Vec2 {
  rows_done = modulo(distance / row_length, row_count)
  row = floor(rows_done)
  along = (rows_done - row - 0.5) * (if modulo(row, 2) < 1 { row_length } else { -row_length })
  @center + vec2(along, (row - (row_count - 1) / 2) * row_spacing).rotate(@axis)
}
