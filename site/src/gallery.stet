// Finished cards, which are laid in piles on the counter at the four corners.
import shading { Vec2, mix, random, smoothstep, sqrt, vec2 }
import ./owner { Owner }
import ./picture { Picture }

// Where a card lies in the scene.
pub data Pose { center: Vec2, radius: F32 = 1, angle: F32 }

const pile_count = 4
const most_cards = 2 * pile_count
pub type Pile = Int where 0 <= it < pile_count

// A later card has a higher `number`. `lifted_from` is where the card was on the turntable, and
// `age` is the seconds since then.
pub data Finished {
  number: Size,
  picture: Picture,
  owner: Owner,
  pile: Pile,
  lifted_from: Pose,
  age: F32 = 0,
}

// The cards are drawn in this order, so each lies on top of any earlier one in its pile.
pub type Gallery { pub readonly cards: List<Finished> = [], next_number: Size = 0 }
  claim @cards.size <= most_cards
  // The piles are filled in turn, so none has more than two cards.
  claim every pile in 0..pile_count {
    @cards.count(card => card.pile == pile) == (@cards.size + pile_count - 1 - pile) / pile_count
  }
  // The attendant's cards are all under the viewer's, and otherwise an older card is under a newer.
  // So the first is the attendant's oldest, unless they're all the viewer's.
  claim every upper, card in @cards {
    every lower in 0..upper {
      if @cards[lower].owner == card.owner {
        @cards[lower].number < card.number
      } else {
        card.owner == :viewer and @cards[lower].number != card.number
      }
    }
  }
  claim every card in @cards { card.number < @next_number }
  // The paint on a finished card never changes.
  claim every method except [add] {
    @cards.size == (old @cards).size
      and every k, card in @cards { card.looks_like((old @cards)[k]) }
  }

spec fn Finished.looks_like(self, other: Finished) -> Bool {
  @number == other.number
    and @picture == other.picture
    and @owner == other.owner
    and @pile == other.pile
}

pub fn Gallery.new() -> Gallery { Gallery {} }

pub fn Gallery.add(edit self, take picture: Picture, owner: Owner, lifted_from: Pose) {
  spec is_full = (old @cards).size == most_cards
  spec has_no_room = is_full
    and owner == :attendant
    and every card in old @cards { card.owner == :viewer }

  // The new card is kept if there's room for it. On a full counter it takes the first one's place.
  claim @cards.size == min((old @cards).size + 1, most_cards)
  claim if has_no_room {
    identical(self, old self)
  } else {
    any card in @cards {
      card.number == old @next_number
        and card.picture == old picture
        and card.owner == owner
        and if is_full { card.pile == (old @cards)[0].pile }
    }
  }

  // The others are kept as they are.
  claim every k, was in old @cards {
    (is_full and k == 0) or any card in @cards { card.looks_like(was) }
  }

  // A viewer's card is only ever pushed off by another of the viewer's, when all eight are theirs.
  claim every was in old @cards {
    if was.owner == :viewer and not any card in @cards { card.looks_like(was) } {
      owner == :viewer and is_full and every card in old @cards { card.owner == :viewer }
    }
  }

  var pile: Pile = @cards.size % pile_count
  if @cards.size == most_cards {
    if owner == :attendant and @cards[0].owner == :viewer { return }
    pile = @cards.remove(0).pile
  }

  first_above = @cards.find_where(card => owner == :attendant and card.owner == :viewer)
  card = Finished { number: @next_number, picture, owner, pile, lifted_from }
  @cards.insert(first_above else @cards.size, card)
  @next_number += 1
}

pub fn Gallery.step(edit self, seconds: F32) {
  for edit card in @cards { card.age += seconds }
}

const seconds_to_lay_down: F32 = 1.1

// `corner` is the bottom right of what the screen shows, and `bowl` is the bowl's radius.
pub fn Finished.pose(self, corner: Vec2, bowl: F32) -> Pose {
  room = min(room_in(corner, bowl), 0.6)
  quarter = [vec2(-1, -1), vec2(1, -1), vec2(1, 1), vec2(-1, 1)][@pile]
  askew = (vec2(random(@number * 2), random(@number * 2 + 1)) - 0.5) * (room * 0.22)
  progress = smoothstep(0, seconds_to_lay_down, @age)
  Pose {
    center: @lifted_from.center.mix((corner - room) * quarter + askew, progress),
    radius: mix(1, room * 0.84, progress),
    angle: @lifted_from.angle + progress,
  }
}

// The radius of the largest circle that fits between the bowl and the corner's two edges.
fn room_in(corner: Vec2, bowl: F32) -> F32 {
  sum = corner.x + corner.y + bowl
  sum - sqrt(sum * sum - corner.length_squared() + bowl * bowl)
}
