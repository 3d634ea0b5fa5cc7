// Turns the grid of patches into smooth maps, so that no square corners show in the picture.
import gpu
import graphics { Frame, Output, Texture }
import shading { Camera2d, Rgb, Vec2, exp, floor, rgba, srgb, transparent, vec2 }
import ../life/plot { plot_number, plot_of }
import ../life/rock { Rock }
import ../life/terrain
import ../rules/grid { Patch, columns, patch_count, rows }
import ../rules/turf { full_height }
import ../rules/water { most_splash_ticks }

// Each plot has its own shade of green, and no two neighbors have the same one.
const greens: List<Rgb> = [
  srgb(0x6fb52e), srgb(0x2f9e5b), srgb(0xa3bd32), srgb(0x4aa836), srgb(0x38a878), srgb(0x9fb53a),
  srgb(0x58b03c), srgb(0x3aa468), srgb(0x8cc23a),
]

const wild_green: Rgb = srgb(0x7d8a36)

// `owner` is -1 where there's none.
data Cell { height: F32, puddle: F32, owner: F32, green: Rgb, plot_center: Vec2 }

pub type Survey { growth: Texture, gardens: Texture }

// What the maps say about one place. `height` and `puddle` run from 0 to 1. `inside` is 1 well
// within a garden, 0.5 at its edge, and 0 on open rock.
pub data Reading { green: Rgb, height: F32, puddle: F32, inside: F32, from_plot_center: Vec2 }

pub fn Survey.new(edit frame: Frame, ground: Rock) -> Survey {
  cells = gpu.Buffer.of(List.filled_by(patch_count, patch => cell_of(ground, patch)))
  maps = frame.render_to_textures(
    4 * columns,
    4 * rows,
    [:rgba16_float, :rgba16_float],
    (edit pass) => {
      pass.camera = Camera2d { top_left: Vec2.zero(), size: terrain.size }
      pass.fill_with_output(:replace, pixel => blend(cells, pixel.position_2d()))
    },
  )

  Survey { growth: maps[0], gardens: maps[1] }
}

pub fn Survey.read(self, at: Vec2) -> Reading {
  (growth, garden) = (@growth.sample(at / terrain.size), @gardens.sample(at / terrain.size))
  Reading {
    green: growth.rgb(),
    height: growth.a,
    puddle: garden.a,
    inside: garden.r,
    from_plot_center: garden.gb(),
  }
}

fn cell_of(ground: Rock, patch: Patch) -> Cell {
  var cell = Cell {
    height: F32(ground.turf.heights[patch]) / F32(full_height),
    puddle: puddle_depth(ground.water.splash_lasts(patch)),
    owner: -1,
    green: wild_green,
    plot_center: Vec2.zero(),
  }

  if ground.turf.owners[patch] is some(owner) {
    cell.owner = F32(owner)
    cell.green = greens[plot_number(owner) % greens.size]
    cell.plot_center = plot_of(owner).center
  }

  cell
}

// A puddle thins slowly at first, and then drains away in its last two seconds.
fn puddle_depth(ticks_left: Int) -> F32 {
  min(F32(ticks_left) / 60, 0.65 + 0.35 * min(F32(ticks_left) / F32(most_splash_ticks), 1))
}

// Heights are blurred only a little, to keep trails crisp, and borders more, to straighten them.
fn blend(cells: gpu.Buffer<Cell>, at: Vec2) -> Output {
  garden = nearest_owned(cells, at)
  var growth = transparent, areas = Vec2.zero(), narrow_total: F32 = 0, wide_total: F32 = 0
  for k in 0..25 {
    center = at.map(floor) + vec2(F32(k % 5), F32(k / 5)) - 1.5
    (cell, apart) = (cell_at(cells, center), (center - at).length_squared())
    (narrow, wide) = (exp(-apart * 2.2), max(1 - apart / 6.25, 0).powi(2))
    growth += cell.green.with_alpha(cell.height) * narrow
    areas += vec2(if cell.owner >= 0 and cell.owner == garden.owner { 1 } else { 0 }, cell.puddle)
      * wide
    narrow_total += narrow
    wide_total += wide
  }

  (offset, shares) = (at - garden.plot_center, areas / wide_total)
  Output { color: growth / narrow_total, second: rgba(shares.x, offset.x, offset.y, shares.y) }
}

// It gives an unowned cell if none of the neighbors has an owner either.
fn nearest_owned(cells: gpu.Buffer<Cell>, at: Vec2) -> Cell {
  var nearest = at, distance: F32 = 9
  for k in 0..9 {
    center = at.map(floor) + vec2(F32(k % 3), F32(k / 3)) - 0.5
    if cell_at(cells, center).owner >= 0 and (center - at).length() < distance {
      (nearest, distance) = (center, (center - at).length())
    }
  }

  cell_at(cells, nearest)
}

fn cell_at(cells: gpu.Buffer<Cell>, at: Vec2) -> Cell {
  cells.items()[at.y.to_int_clamped(0, rows - 1) * columns + at.x.to_int_clamped(0, columns - 1)]
}
