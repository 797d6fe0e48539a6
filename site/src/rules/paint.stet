// Paint, which is counted in whole specks of each color.

pub table Pigment | label: Str {
  red             | "Red"
  yellow          | "Yellow"
  green           | "Green"
  blue            | "Blue"
  white           | "White"
  black           | "Black"
}

pub const pigment_count = 6
pub type PigmentNumber = Int where 0 <= it < pigment_count

// How hard wet paint has to be pushed before it moves at all. It rises as the paint dries.
pub type Stiffness = Int where 1 <= it <= most_stiffness
pub const most_stiffness = 30_000

pub table Body | label: Str | stiffness: Stiffness {
  thin         | "Thin"     | 640
  thick        | "Thick"    | 2600
}

// A fraction of some paint, out of `whole`.
pub type Share = Int where 0 <= it <= whole
pub const whole = 65_536

// How many specks there are of each pigment, in the order of that table.
pub data Mix { specks: [Size; pigment_count] = [0; pigment_count] }

pub fn Mix.only(pigment: Pigment, specks: Size) -> Mix {
  var mix = Mix {}
  mix.specks[Int(pigment)] = specks
  mix
}

pub fn Mix.of(self, pigment: Pigment) -> Size { @specks[Int(pigment)] }

pub fn Mix.total(self) -> Int {
  claim result == @specks.sum()

  @specks[0] + @specks[1] + @specks[2] + @specks[3] + @specks[4] + @specks[5]
}

// Whether this has at least as much of every color.
pub spec fn Mix.has_all(self, other: Mix) -> Bool {
  every k in 0..pigment_count { @specks[k] >= other.specks[k] }
}

pub spec fn Mix.is_sum_of(self, one: Mix, other: Mix) -> Bool {
  every k in 0..pigment_count { @specks[k] == one.specks[k] + other.specks[k] }
}

pub fn Mix.add(edit self, more: Mix) {
  claim every k in 0..pigment_count { @specks[k] == (old @specks)[k] + more.specks[k] }

  for k in 0..pigment_count { @specks[k] += more.specks[k] }
}

pub fn Mix.remove(edit self, part: Mix) {
  claim every k in 0..pigment_count { @specks[k] == (old @specks)[k] - part.specks[k] }

  for k in 0..pigment_count { @specks[k] -= part.specks[k] }
}

// The same share of each color, rounded down.
pub fn Mix.part(self, share: Share) -> Mix {
  claim every k in 0..pigment_count { result.specks[k] == @specks[k] * share / whole }

  // A cell's specks fit in a u32, and in Wasm that's much quicker to test than a product is.
  var part = Mix {}
  for k in 0..pigment_count { part.specks[k] = Int(u32(@specks[k])) * share / whole }
  part
}
