// The forces on the wet paint in one cell, and how fast they move it. A push, a grip and a
// stiffness are all in the same units.
import ./grid { Direction }
import ./paint { Stiffness, whole }

// The number of wet specks in a cell. A fresh drop is a few thousand deep.
pub type Depth = Int where 0 <= it < 1 << 24

// The turntable's pull on the paint in one cell. At full speed it's about 2,000 at the rim.
pub data Pull { x: i16 = 0, y: i16 = 0 }

// How much of the pull is toward this neighbor. It's negative if the pull is away from it.
pub fn Pull.along(self, toward: Direction) -> Int { Int(@x) * toward.dx + Int(@y) * toward.dy }

// How strong the pull is, whichever way it points, in 1024ths.
pub fn Pull.strength(self) -> Strength {
  (F64(Int(@x) * @x + Int(@y) * @y).sqrt() * 1024).to_int_clamped(0, 1 << 26)
}

pub type Strength = Int where 0 <= it <= 1 << 26

// The wet paint in one cell, as far as forces are concerned.
pub data Film { depth: Depth, stiffness: Stiffness }

// How hard the paint presses toward a neighbor that's `next_depth` deep. The turntable pulls on
// all of its depth, and it also slumps toward a shallower cell.
pub fn Film.push(self, pull: Pull, toward: Direction, next_depth: Depth) -> Int {
  // Nothing pushes paint both against the pull and uphill.
  claim if pull.along(toward) <= 0 and next_depth >= @depth { result <= 0 }

  slump = (@depth - next_depth) / 16
  @depth * (pull.along(toward) + slump) * toward.nearness / 65_536
}

// The most excess that paint runs by. The slump only works on a depth of up to six times the
// stiffness, which passes on a third of the difference between two cells. That just levels an even
// slope, and any more would overshoot, so that a deep heap sloshed about in ridges.
pub fn Film.most_excess(self, pull: Pull, toward: Direction, next_depth: Depth) -> Int {
  slump = (@depth - next_depth) / 16
  (@depth * max(pull.along(toward), 0) + min(@depth, @stiffness * 6) * slump) * toward.nearness
    / 65_536
}

// Paint runs toward each neighbor by how far that push exceeds its stiffness. That favors the
// nearest of the eight directions, and would spread a sheet into a star. So inside a sheet, this is
// added to the excess. It takes the stiffness off the whole pull just once, and shares out the rest
// by the fifth power of the cosine. No higher power's eight shares add up to the pull's own
// direction, and a lower one gives more to neighbors that the push is too weak to reach.
pub fn Film.steering(self, pull: Pull, strength: Strength, toward: Direction) -> Int {
  whole_excess = @depth * strength / 65_536 - @stiffness
  if whole_excess <= 0 { return 0 }

  // In 1024ths. Four thirds keeps a sheet about as fast as its own edge.
  cosine = (pull.along(toward) * toward.nearness * 1024 / strength).clamp(0, 1024)
  share = ((cosine * cosine * cosine * cosine * cosine) >> 40) * 4 / 3
  whole_excess * share / 1024 - max(@push(pull, toward, @depth) - @stiffness, 0)
}

// How freely the paint runs once it's moving. Deep, thin paint runs fastest.
pub fn Film.runniness(self) -> Int {
  whole * 28 * min(@depth, 2000) / (@stiffness * max(@depth, 1))
}

pub type Steps = Int where 1 <= it <= 8

// How many steps this film can take at once. Most wet paint is a shallow track that only
// creeps, and it saves most of the work to move that farther and less often.
pub fn Film.stride(self, pull: Pull) -> Steps {
  (x, y) = (Int(pull.x).abs(), Int(pull.y).abs())
  about_the_push = @depth * (max(x, y) + min(x, y) / 2 + @depth / 32) / 64
  if about_the_push < @stiffness * 2 { return 8 }
  if about_the_push < @stiffness * 4 { return 4 }
  if about_the_push < @stiffness * 8 { 2 } else { 1 }
}

// How rough the paper is in one cell. The average is 256.
pub type Grain = Int where 128 <= it <= 384

pub type NeighborCount = Int where 0 <= it <= 8

// How firmly the paint's edge holds on where it meets a dry cell. Surface tension fills a notch
// and holds back a spike, so the grip is weaker if that cell has more wet neighbors. This is what
// breaks the edge of a puddle into rays with round heads.
pub fn grip(grain: Grain, wet_neighbors: NeighborCount) -> Int {
  // Dry ground is always harder to cross than wet.
  claim result > 0

  grain * max(140 - 20 * wet_neighbors, 5)
}
