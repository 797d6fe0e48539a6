// The painted face of a card, on the GPU.
import gpu
import graphics { Texture }
import shading { Rgb, Rgba, Vec2, exp, floor, log2, mix, noise, rgba, smoothstep, sqrt, srgb, vec2 }
import ../picture { Cell, Picture, cell_near }
import ../rules/grid { card_radius, side }
import ../surface
import ../sweep { tile_side }
import ./light

// `colors` has the square root of each cell's color, and how much of the paper is hidden. `relief`
// has the way that the paint leans, and how wet it is.
pub type Face { colors: Texture, relief: Texture }

pub fn Face.new(mipmaps: Bool = false) -> Face {
  sampler = graphics.Sampler { repeats: false, mipmaps }
  Face {
    colors: graphics.create_writable_texture(side, side, sampler: sampler),
    relief: graphics.create_writable_texture(side, side, sampler: sampler),
  }
}

// The face of a card that won't change, on the counter or in the album. It may be shown small, so
// it needs mipmaps. A draw that's skipped would leave it blank for good, so this fills it by loops.
pub fn Face.still(picture: Picture) -> Face {
  (face, words) = (Face(mipmaps: true), gpu.Buffer.of(picture.words))
  paper_density = surface.density_of(srgb(picture.paper.hex))
  face.colors.fill((x, y) => flat_color_at(words.items(), x, y, paper_density, false))
  face.relief.fill((x, y) => relief_at(words.items(), x, y))
  face
}

// Takes in this frame's picture of the card on the turntable.
pub fn Face.load(self, picture: Picture, fades_dry: Bool) {
  words = gpu.Buffer.of(picture.words)
  paper_density = surface.density_of(srgb(picture.paper.hex))
  graphics.redraw_textures([@colors, @relief], none, (edit pass) => {
    pass.fill_with_output(:replace, pixel => graphics.Output {
      color: flat_color_at(words.items(), pixel.column(), pixel.row(), paper_density, fades_dry),
      second: relief_at(words.items(), pixel.column(), pixel.row()),
    })
  })
}

// The density of a middle gray, which shows faintly on either paper.
const ghost: Rgba = rgba(0.27, 0.27, 0.27, 1)

fn flat_color_at(words: [u32], x: Size, y: Size, paper: Rgb, fades_dry: Bool) -> Rgba {
  cell = cell_near(words, x, y)
  var coat = Rgba.from_bytes(cell.coat)
  if fades_dry and cell.wet_depth == 0 { coat = ghost * (coat.a * 0.3) }
  density = coat.rgb() + paper * (1 - coat.a)
  density.map(amount => exp(-amount * surface.darkest / 2)).with_alpha(coat.a)
}

// Paint shrinks as it dries.
fn height_of(cell: Cell) -> F32 { sqrt(F32(cell.wet_depth) + F32(cell.dried_depth) * 0.4) }
fn height_at(words: [u32], x: Int, y: Int) -> F32 { height_of(cell_near(words, x, y)) }

// Running paint has a faint grid of the sweep's tiles, which would show in a puddle's gloss.
// Between these wet depths, the lean changes to one that spans a whole tile, which evens that out.
const puddle_begins: F32 = 5000
const puddle_depth: F32 = 9000

// Between these, it changes to one that spans two. That rounds off a mound whose top is deeper than
// the picture shows.
const mound_begins: F32 = 25_000
const mound_depth: F32 = 50_000

// The lean is averaged over the cells around, and over more of them in a deep puddle.
fn relief_at(words: [u32], x: Size, y: Size) -> Rgba {
  var lean = Vec2.zero(), wetness: F32 = 0
  for dy in -2..=2 {
    for dx in -2..=2 {
      cell = cell_near(words, x + dx, y + dy)
      offset = vec2(F32(dx), F32(dy))
      weight = exp(-offset.length_squared() * 0.3) / 9.55
      lean -= offset * (weight * height_of(cell))
      wetness += weight * smoothstep(0, 40, F32(cell.wet_depth))
    }
  }

  wet = F32(cell_near(words, x, y).wet_depth)
  if wet > puddle_begins {
    lean = lean.mix(lean_across(words, x, y, 1), smoothstep(puddle_begins, puddle_depth, wet))
  }

  if wet > mound_begins {
    lean = lean.mix(lean_across(words, x, y, 2), smoothstep(mound_begins, mound_depth, wet))
  }

  rgba(lean.x * 0.11, lean.y * 0.11, wetness, 0)
}

// The lean of a square that's this many tiles wide, by how its opposite sides differ. A cell's own
// lean is 1.26 times the slope, and so is this.
fn lean_across(words: [u32], x: Size, y: Size, tiles: u8) -> Vec2 {
  reach = Int(tiles) * tile_side / 2
  var fall = Vec2.zero()
  for along in -reach..=reach {
    near = vec2(height_at(words, x - reach, y + along), height_at(words, x + along, y - reach))
    far = vec2(height_at(words, x + reach, y + along), height_at(words, x + along, y + reach))
    fall += (near - far) * if along.abs() == reach { 0.5 } else { 1 }
  }

  fall * (1.26 / F32(2 * reach).powi(2))
}

// The color at a place on the card. `turn` is the direction of the card's x axis on the screen.
pub fn Face.color_at(self, at: Vec2, turn: Vec2, pixel_size: F32) -> Rgb {
  cell = at * F32(card_radius) + F32(side / 2)
  (uv, shrinkage) = ((cell + 0.5) / F32(side), log2(pixel_size * F32(card_radius)))
  relief = @relief.sample(uv, shrinkage)
  paint = if shrinkage > 0.3 { @colors.sample(uv, shrinkage - 0.3) } else { @crisp_color(cell) }
  tooth = (noise(cell * 1.1) + noise(cell * 0.37) - 1) * mix(0.07, 0.05, paint.a) * (1 - relief.b)
  color = paint.rgb() * paint.rgb() * (1 + tooth)

  // A glint on a hairline would hide it, so only paint that's wet all around is glossy.
  (lean, gloss) = (relief.rg().rotate(turn), smoothstep(0.6, 1, relief.b))
  ripple = (vec2(noise(cell * 0.07), noise(cell * 0.07 + 40)) - 0.5) * 0.012
  light.shade_paint(color, lean, gloss)
    .mix(shading.white, light.sheen(at.rotate(turn), lean + ripple) * gloss)
}

// A cell is larger than a pixel, so plain blending would blur each edge. This blurs first, and then
// favors the cells that are most like the blur, which leaves edges that are both smooth and sharp.
fn Face.crisp_color(self, cell: Vec2) -> Rgba {
  nearest = (cell + 0.5).map(floor)
  (x, y) = (nearest.x.to_int_clamped(0, side), nearest.y.to_int_clamped(0, side))
  var colors = [shading.transparent; 9], weights: [F32; 9] = [0; 9]
  for k in 0..9 {
    offset = cell - nearest - vec2(F32(k % 3 - 1), F32(k / 3 - 1))
    colors[k] = @colors.load(x + k % 3 - 1, y + k / 3 - 1)

    // Paint counts for more than paper, so that a ray that's one cell wide doesn't break up.
    weights[k] = spline(offset.x) * spline(offset.y) * (1 + colors[k].a * 0.5)
  }

  blur = average(colors, weights)
  for k in 0..9 { weights[k] *= exp(-(colors[k] - blur).xyz().length() * 7) }
  average(colors, weights)
}

// The weight of a cell at this distance, by a quadratic B-spline.
fn spline(distance: F32) -> F32 {
  if distance.abs() < 0.5 { 0.75 - distance * distance } else { (1.5 - distance.abs()).powi(2) / 2 }
}

fn average(colors: [Rgba; 9], weights: [F32; 9]) -> Rgba {
  var sum = shading.transparent, total: F32 = 0
  for k in 0..9 {
    sum += colors[k] * weights[k]
    total += weights[k]
  }

  sum / total
}
