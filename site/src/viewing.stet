// The choices about how to watch, none of which changes what the paint does once it has landed.

// `rate` is how many of the world's seconds pass in each real one.
pub table Pace | label: Str   | rate: F32 {
  paused       | "Paused"     | 0
  slow         | "Slow"       | 0.2
  full         | "Full speed" | 1
}

// A steady view turns with the card, so the card looks still and the guard whirls around it. With
// `fades_dry`, only the wet paint is shown in color. `earlier_pace` is the one that a pause
// goes back to.
pub data Viewing {
  is_steady: Bool = false,
  fades_dry: Bool = false,
  pace: Pace = :full,
  earlier_pace: Pace = :full,
}

pub fn Viewing.set_pace(edit self, pace: Pace) {
  if @pace != :paused { @earlier_pace = @pace }
  @pace = pace
}

pub fn Viewing.pause_or_resume(edit self) {
  @set_pace(if @pace == :paused { @earlier_pace } else { :paused })
}
