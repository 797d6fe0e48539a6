// The attendant's repertoire. Each routine paints one card, and shows off one way that paint
// behaves.
import math { tau }
import shading { Vec2, direction, vec2 }
import ./gallery { Paper }
import ./rules/paint { Body, Pigment }
import ./setup { Rpm, Spout }

// Places are in the room. `pour` squeezes the bottle while it moves from one place to another.
pub type Move =
  | new_card(Paper)
  | say(Text)
  | pick(Pigment, Body, Spout)
  | motor(rpm: Rpm, is_reversed: Bool)
  | shift(Vec2)
  | reach(to: Vec2, seconds: F32)
  | pour(to: Vec2, seconds: F32)
  | rest(seconds: F32)

// Four colors that look well together on this paper, in the order that they're poured.
data Scheme { paper: Paper, colors: [Pigment; 4] }

const schemes: List<Scheme> = [
  Scheme { paper: :white, colors: [:blue, :red, :yellow, :green] },
  Scheme { paper: :black, colors: [:blue, :green, :yellow, :red] },
  Scheme { paper: :white, colors: [:yellow, :red, :black, :white] },
  Scheme { paper: :black, colors: [:red, :yellow, :white, :blue] },
  Scheme { paper: :white, colors: [:green, :blue, :yellow, :black] },
  Scheme { paper: :black, colors: [:blue, :red, :white, :green] },
  Scheme { paper: :white, colors: [:yellow, :green, :blue, :red] },
]

pub const routine_count = 6

// The moves for the attendant's card with this number. There's one more scheme than there are
// routines, so each routine comes round in new colors.
pub fn for_card(number: Size) -> List<Move> {
  scheme = schemes[number % schemes.size]
  painting = match number % routine_count {
    0 => sunburst(scheme.colors)
    1 => crossing(scheme.colors)
    2 => flower(scheme.colors)
    3 => rings(scheme.colors)
    4 => three_suns(scheme.colors)
    else => whirlpool(scheme.colors)
  }

  start: List<Move> = [:new_card(scheme.paper), :shift(Vec2.zero())]
  finish: List<Move> = [
    :say("Done. Let's slow down and look."),
    :shift(Vec2.zero()),
    :motor(6, false),
    :rest(5),
  ]
  start + painting + finish
}

// Holds the bottle still, this far from the spindle.
fn hold(pigment: Pigment, body: Body, spout: Spout, radius: F32, seconds: F32) -> List<Move> {
  at = direction(-0.5) * radius
  [:pick(pigment, body, spout), :reach(at, 0.4), :pour(at, seconds)]
}

fn sunburst(colors: [Pigment; 4]) -> List<Move> {
  var moves: List<Move> = [
    :motor(54, false),
    :say("A puddle deepens at its edge until it breaks into rays."),
  ]
  moves += hold(colors[0], :thin, :stream, 0.2, 2.2) + hold(colors[1], :thin, :stream, 0.12, 2.2)
  moves += [:say("Later paint follows the tracks that are still wet.")]
  moves += hold(colors[2], :thin, :drops, 0.06, 3)
    + [:rest(6), :say("Once they've dried, it has to find its own way.")]
  moves += [:motor(66, false), :rest(4)] + hold(colors[3], :thin, :stream, 0.08, 2.4) + [:rest(4)]
  moves
    + hold(colors[1], :thick, :drops, 0.03, 1.5)
    + hold(colors[2], :thick, :drops, 0, 0.5)
    + [:rest(6)]
}

fn crossing(colors: [Pigment; 4]) -> List<Move> {
  var moves: List<Move> = [
    :say("Paint lags behind the turn, so each reversal crosses the last rays."),
  ]
  for k, color in colors {
    moves += [:motor(80, k % 2 == 1), :rest(if k == 0 { 1 } else { 3 })]
    moves += hold(color, :thin, :stream, 0.22 - F32(k) * 0.055, 2.25) + [:rest(5)]
  }

  moves
}

fn flower(colors: [Pigment; 4]) -> List<Move> {
  var moves: List<Move> = [
    :motor(0, false),
    :say("On a still card, a drop is held by its own edge."),
    :rest(1),
  ]
  for k, color in colors[..3] {
    moves.push(:pick(color, :thin, :drops))
    (count, radius) = (if k < 2 { 14 } else { 7 }, 0.5 - F32(k) * 0.18)
    for petal in 0..count {
      at = direction((F32(petal) + F32(k) * 0.5) * tau / F32(count)) * radius
      moves += [:reach(at, 0.12), :pour(at, 0.2)]
    }
  }

  moves += [
    :say("Now spin it. The outer drops feel the most pull, and go first."),
    :motor(40, false),
    :rest(3),
  ]
  moves += [:motor(72, false), :rest(6)]
  moves + hold(colors[3], :thick, :drops, 0.04, 2) + [:rest(6)]
}

fn rings(colors: [Pigment; 4]) -> List<Move> {
  var moves: List<Move> = [
    :motor(44, true),
    :say("A stream draws a ring, and each ring grows a fringe."),
    :rest(1.5),
  ]
  for k in 0..6 {
    radius = 0.66 - F32(k) * 0.12
    moves += hold(colors[k % 4], if k % 2 == 0 { :thick } else { :thin }, :stream, radius, 2.75)
      + [:rest(1.5)]
  }

  moves + [:motor(64, true), :rest(7)]
}

fn three_suns(colors: [Pigment; 4]) -> List<Move> {
  var moves: List<Move> = [
    :motor(62, false),
    :say("Off center, paint flies from the spindle, wherever the card is."),
  ]
  for k in 0..3 {
    moves += [:shift(direction(F32(k) * tau / 3) * 0.3), :rest(1)]
    moves += hold(colors[k], :thin, :stream, 0.07, 2.9) + [:rest(2.5)]
    moves += hold(colors[(k + 1) % 3], :thick, :drops, 0, 0.6) + [:rest(5)]
  }

  moves + [:shift(Vec2.zero()), :rest(1)] + hold(colors[3], :thick, :stream, 0.06, 1.9) + [:rest(6)]
}

fn whirlpool(colors: [Pigment; 4]) -> List<Move> {
  var moves: List<Move> = [
    :motor(36, false),
    :say("Thick paint is stiff enough to keep its shape."),
  ]
  for color in colors[..2] {
    moves += [:pick(color, :thick, :stream), :reach(vec2(0.75, 0), 0.83), :pour(vec2(0.1, 0), 5)]
  }

  moves += [:say("Thin paint runs on ahead, and zigzags as the motor changes its mind.")]
  moves += [:motor(70, false)]
    + hold(colors[2], :thin, :stream, 0.12, 2.6)
    + hold(colors[3], :thin, :drops, 0.04, 1.5)
  for k in 0..3 { moves += [:motor(75, k % 2 == 0), :rest(4.2)] }
  moves
}
