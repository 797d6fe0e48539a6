// The attendant, who paints one card after another with the same controls as the viewer.
import shading { Vec2, saturate, smoothstep, vec2 }
import ./bottle { Hand }
import ./picture { Paper }
import ./routines { Move }
import ./setup { Setup }

// `moves` are those that are left, with the next one last. `spent` is the time since that began,
// when the hand was at `start`. The hand's place is in the room.
pub type Attendant {
  pub readonly hand: Hand = Hand { at: vec2(0.2, -0.1), owner: :attendant },
  pub readonly saying: Text = "",
  pub readonly setup: Setup,
  pub readonly next_card: Size,
  moves: List<Move> = [],
  spent: F32 = 0,
  start: Vec2 = vec2(0.2, -0.1),
}

pub fn Attendant.new(setup: Setup, first_card: Size) -> Attendant {
  Attendant { setup, next_card: first_card }
}

// Returns the paper for a new card, if it's time for one.
pub fn Attendant.step(edit self, seconds: F32) -> Paper? {
  if seconds == 0 { return none }
  if @moves.is_empty() {
    @moves = routines.for_card(@next_card).reversed()
    @next_card += 1
  }

  move = copy @moves[@moves.size - 1]
  @spent += seconds
  if @carry_on(move) {
    _ = @moves.pop()
    (@spent, @start) = (0, @hand.at)
  }

  if move is :new_card(paper) { paper } else { none }
}

// Where the bottle is held while there's nothing to pour, which is clear of the card.
const aside: Vec2 = vec2(1.02, -0.5)

// Returns whether the move is over.
fn Attendant.carry_on(edit self, move: Move) -> Bool {
  @hand.is_squeezing = move is :pour(_, _)
  match move {
    :new_card(_) => {}
    :say(words) => @saying = words
    :pick(pigment, body, spout) => @setup = Setup { ..@setup, pigment, body, spout }
    :motor(rpm, is_reversed) => @setup = Setup { ..@setup, rpm, is_reversed }
    :shift(to) => @setup.shift_to(to)
    :reach(to, seconds) => return @move_hand(to, smoothstep(0, seconds, @spent), seconds)
    :pour(to, seconds) => return @move_hand(to, saturate(@spent / seconds), seconds)
    :rest(seconds) => return @move_hand(aside, smoothstep(0, 0.8, @spent), seconds)
  }

  true
}

fn Attendant.move_hand(edit self, to: Vec2, progress: F32, seconds: F32) -> Bool {
  @hand.at = @start.mix(to, progress)
  @spent >= seconds
}
