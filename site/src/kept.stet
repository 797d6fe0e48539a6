// A card as it's kept in the album.
import bytes { Bytes }
import shading { Vec2 }
import ./painting { Painting }
import ./picture { Paper }
import ./setup { Rpm }
import ./turntable { Turntable }

// `rpm`, `is_reversed` and `shift` are the turntable's controls, which it may not have caught up
// with. `painting` is from Painting.to_bytes.
pub data Kept {
  at: Moment,
  paper: Paper,
  rpm: Rpm,
  is_reversed: Bool,
  shift: Vec2,
  turntable: Turntable,
  painting: List<u8>,
}

pub Kept is Bytes

// A new copy of the painting, or none if this card is damaged.
pub fn Kept.open(self) -> Painting? {
  claim every was: Painting {
    if was.is_written_as(@painting) and @could_turn() {
      result is some(now) and now.is_copy_of(was)
    }
  }

  if @could_turn() { Painting.from_bytes(@painting) } else { none }
}

pub fn Kept.could_turn(self) -> Bool { setup.is_shift(@shift) and @turntable.is_possible() }
