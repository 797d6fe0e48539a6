// Finished cards, which are laid in piles on the counter at the four corners.
import shading { Vec2, mix, random, smoothstep, sqrt, vec2 }

pub table Paper | hex: u32 {
  white         | 0xf6f1e6
  black         | 0x222028
}

// Where a card lies in the scene.
pub data Pose { center: Vec2, radius: F32 = 1, angle: F32 }

// `picture` is laid out as surface.stet says. `lifted_from` is where the card was on the turntable,
// and `age` is the seconds since then.
pub data Finished {
  number: Size,
  picture: List<u32>,
  paper: Paper,
  lifted_from: Pose,
  age: F32 = 0,
}

// Each pile is two cards deep. The oldest card is first.
const most_cards = 8

pub type Gallery { pub readonly cards: List<Finished> = [] }
  claim @cards.size <= most_cards
  // The paint on a finished card never changes.
  claim every method except [add] {
    @cards.size == (old @cards).size
      and every k, card in @cards { card.looks_like((old @cards)[k]) }
  }

spec fn Finished.looks_like(self, other: Finished) -> Bool {
  @number == other.number and @picture == other.picture and @paper == other.paper
}

pub fn Gallery.new() -> Gallery { Gallery {} }

pub fn Gallery.add(edit self, take picture: List<u32>, paper: Paper, lifted_from: Pose) {
  // The new card goes last, and the others are kept as they are, but for the oldest of a full set.
  spec kept = min((old @cards).size, most_cards - 1)
  claim @cards.size == kept + 1
    and @cards[kept].picture == old picture
    and @cards[kept].paper == paper
  claim every k in 0..kept {
    @cards[k].looks_like((old @cards)[(old @cards).size - kept + k])
  }

  number = if @cards.last() is some(last) { last.number + 1 } else { 0 }
  @cards.push(Finished { number, picture, paper, lifted_from })
  if @cards.size > most_cards { _ = @cards.remove(0) }
}

pub fn Gallery.step(edit self, seconds: F32) {
  for edit card in @cards { card.age += seconds }
}

const seconds_to_lay_down: F32 = 1.1

// `corner` is the bottom right of what the screen shows, and `bowl` is the bowl's radius.
pub fn Finished.pose(self, corner: Vec2, bowl: F32) -> Pose {
  room = min(room_in(corner, bowl), 0.6)
  quarter = [vec2(-1, -1), vec2(1, -1), vec2(1, 1), vec2(-1, 1)][@number % 4]
  askew = (vec2(random(@number * 2), random(@number * 2 + 1)) - 0.5) * (room * 0.22)
  progress = smoothstep(0, seconds_to_lay_down, @age)
  Pose {
    center: @lifted_from.center.mix((corner - room) * quarter + askew, progress),
    radius: mix(1, room * 0.84, progress),
    angle: @lifted_from.angle + progress,
  }
}

// The radius of the largest circle that fits between the bowl and the corner's two edges.
fn room_in(corner: Vec2, bowl: F32) -> F32 {
  sum = corner.x + corner.y + bowl
  sum - sqrt(sum * sum - corner.length_squared() + bowl * bowl)
}
