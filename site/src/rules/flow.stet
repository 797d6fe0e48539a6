// The forces on the wet paint in one cell, and how fast they move it. A push, a grip and a
// stiffness are all in the same units.
import ./grid { Direction, unit, unit_bits }
import ./paint { Stiffness, whole }

// The number of wet specks in a cell. A fresh drop is a few thousand deep.
pub type Depth = Int where 0 <= it < 1 << 24

// The turntable's pull on the paint in one cell. At full speed it's about 2,000 at the rim.
pub data Pull { x: i16 = 0, y: i16 = 0 }

// How much of the pull is toward this neighbor. It's negative if the pull is away from it.
pub fn Pull.along(self, toward: Direction) -> Int { Int(@x) * toward.dx + Int(@y) * toward.dy }

// How strong the pull is, whichever way it points, in parts of `unit`.
pub fn Pull.strength(self) -> Strength {
  (F64(Int(@x) * @x + Int(@y) * @y).sqrt() * F64(unit)).to_int_clamped(0, 1 << 26)
}

pub type Strength = Int where 0 <= it <= 1 << 26

// The wet paint in one cell, as far as forces are concerned.
pub data Film { depth: Depth, stiffness: Stiffness }

// A pull or a slump of this much gives a push of 1 for each speck that it works on.
const pull_per_push = 64

// A neighbor that's this many specks shallower draws paint toward it as a pull of 1 would.
const specks_per_slump = 16

fn Film.slump_to(self, next_depth: Depth) -> Int { (@depth - next_depth) / specks_per_slump }

// A pull or a slump, times the specks that it works on. No depth and pull come near this range,
// which spares each push a test for overflow.
type Load = Int where -(1 << 48) <= it <= 1 << 48

// A load pushes less on a slant.
fn push_of(load: Load, toward: Direction) -> Int { load * toward.nearness / (pull_per_push * unit) }

// How hard the paint presses toward a neighbor that's `next_depth` deep. The turntable pulls on
// all of its depth, and it also slumps toward a shallower cell. This decides whether it runs.
pub fn Film.push(self, pull: Pull, toward: Direction, next_depth: Depth) -> Int {
  // Nothing pushes paint both against the pull and uphill.
  claim if pull.along(toward) <= 0 and next_depth >= @depth { result <= 0 }

  push_of(@depth * (pull.along(toward) + @slump_to(next_depth)), toward)
}

const most_drive = 1 << 24
pub type Drive = Int where 0 <= it <= most_drive

// How hard the paint runs that way, once its push has got it moving. That's the sum of two parts,
// one for the pull and one for the slump. `sheet` is the pull's strength if there's wet paint all
// around, and then the pull's part is steered. Paint at an edge isn't steered. It takes any way
// that's open, which draws it out into rays.
pub fn Film.drive(
  self,
  pull: Pull,
  sheet: Strength?,
  toward: Direction,
  next_depth: Depth,
) -> Drive {
  // The pull's part is the excess that there would be on level ground, and the slump's is the rest.
  level_excess = max(@push(pull, toward, @depth) - @stiffness, 0)
  by_slump = @excess(pull, toward, next_depth) - level_excess
  by_pull = if sheet is some(strength) { @steered(pull, strength, toward) } else { level_excess }
  (by_pull + by_slump).clamp(0, most_drive)
}

// A heap runs no faster than if only this many specks slumped, for each unit of its stiffness. That
// passes on a third of the difference between two cells, which just levels an even slope. Any more
// would overshoot, so that a deep heap sloshed about in ridges.
const slumping_specks_per_stiffness = 6

// How far the push exceeds the stiffness, up to that limit.
fn Film.excess(self, pull: Pull, toward: Direction, next_depth: Depth) -> Int {
  slumping = min(@depth, @stiffness * slumping_specks_per_stiffness)
  most_load = @depth * max(pull.along(toward), 0) + slumping * @slump_to(next_depth)
  min(@push(pull, toward, next_depth) - @stiffness, push_of(most_load, toward))
}

// Taking the stiffness off each direction's own push favors the nearest of the eight, and would
// spread a sheet into a star. So this takes it off the whole pull just once, and shares out the
// rest by the fifth power of the cosine. No higher power's eight shares add up to the pull's own
// direction, and a lower one gives more to neighbors that the push is too weak to reach.
fn Film.steered(self, pull: Pull, strength: Strength, toward: Direction) -> Int {
  whole_excess = @depth * strength / (pull_per_push * unit) - @stiffness
  if whole_excess <= 0 { return 0 }

  // These are in parts of `unit`. Four thirds keeps a sheet about as fast as its own edge.
  cosine = (pull.along(toward) * toward.nearness * unit / strength).clamp(0, unit)
  fifth_power = (cosine * cosine * cosine * cosine * cosine) >> (4 * unit_bits)
  whole_excess * (fifth_power * 4 / 3) / unit
}

// How freely the paint runs once it's moving. Deep, thin paint runs fastest. It's the share that
// runs in one step, for a drive of `unit`.
pub fn Film.runniness(self) -> Int {
  whole * 28 * min(@depth, 2000) / (@stiffness * max(@depth, 1))
}

pub type Steps = Int where 1 <= it <= 8

// How many steps this film can take at once. Most wet paint is a shallow track that only
// creeps, and it saves most of the work to move that farther and less often.
pub fn Film.stride(self, pull: Pull) -> Steps {
  (x, y) = (Int(pull.x).abs(), Int(pull.y).abs())
  about_the_push = @depth * (max(x, y) + min(x, y) / 2 + @slump_to(0) / 2) / pull_per_push
  if about_the_push < @stiffness * 2 { return 8 }
  if about_the_push < @stiffness * 4 { return 4 }
  if about_the_push < @stiffness * 8 { 2 } else { 1 }
}

// How rough the paper is in one cell. The average is 256.
pub type Grain = Int where 128 <= it <= 384

pub type NeighborCount = Int where 0 <= it <= 8

// How firmly the paint's edge holds on where it meets a dry cell. Surface tension fills a notch
// and holds back a spike, so the grip is weaker if that cell has more wet neighbors. This is what
// breaks the edge of a puddle into rays with round heads.
pub fn grip(grain: Grain, wet_neighbors: NeighborCount) -> Int {
  // Dry ground is always harder to cross than wet.
  claim result > 0

  grain * max(140 - 20 * wet_neighbors, 5)
}
