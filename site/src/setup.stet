// The choices that shape a painting.
import shading { Vec2 }
import ./rules/paint { Body, Pigment }

pub table Spout | label: Str {
  drops         | "Drops"
  stream        | "Stream"
}

pub const most_rpm = 90
pub type Rpm = Int where 0 <= it <= most_rpm

pub fn speed_in_words(rpm: Rpm, is_reversed: Bool) -> Text {
  way = if is_reversed { "counterclockwise" } else { "clockwise" }
  if rpm == 0 { "Stopped" } else { "{rpm} rpm, {way}" }
}

// Shifted any farther, in card radii, the card would scrape the guard.
pub const most_shift: F32 = 0.3

// `shift` is where the card's center is, measured from the spindle while the card is upright.
pub data Setup {
  pigment: Pigment = :red,
  body: Body = :thin,
  spout: Spout = :drops,
  rpm: Rpm = 48,
  is_reversed: Bool = false,
  shift: Vec2 = Vec2.zero(),
}

// In turns a second, clockwise.
pub fn Setup.speed(self) -> F32 {
  F32(if @is_reversed { -@rpm } else { @rpm }) / 60
}

pub fn Setup.shift_to(edit self, wanted: Vec2) { @shift = within(wanted, most_shift) }

// Shifts the card by one press of an arrow key.
pub fn Setup.nudge(edit self, arrow: Vec2) { @shift_to(@shift + arrow * 0.05) }

// Whether a card can be shifted like this. It allows for rounding.
pub fn is_shift(shift: Vec2) -> Bool { shift.length() <= most_shift * 1.01 }

// The nearest place that's no farther than this from the origin.
pub fn within(at: Vec2, radius: F32) -> Vec2 { at * (radius / max(at.length(), radius)) }
