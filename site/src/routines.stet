// The attendant's repertoire. Each routine paints one card, and shows off one way that paint
// behaves.
import math { tau }
import shading { Vec2, direction, vec2 }
import ./picture { Paper }
import ./rules/paint { Body, Pigment }
import ./setup { Rpm, Spout }

// Places are in the room. `pour` squeezes the bottle while it moves from one place to another.
pub type Move =
  | new_card(Paper)
  | say(Text)
  | pick(Pigment, Body, Spout)
  | motor(rpm: Rpm, is_reversed: Bool)
  | shift(Vec2)
  | reach(to: Vec2, seconds: F32)
  | pour(to: Vec2, seconds: F32)
  | rest(seconds: F32)

// Four colors that look well together on this paper, in the order that they're poured.
data Scheme { paper: Paper, colors: [Pigment; 4] }

const schemes: List<Scheme> = [
  Scheme { paper: :white, colors: [:blue, :red, :yellow, :green] },
  Scheme { paper: :black, colors: [:blue, :green, :yellow, :red] },
  Scheme { paper: :white, colors: [:red, :yellow, :blue, :black] },
  Scheme { paper: :black, colors: [:red, :yellow, :white, :blue] },
  Scheme { paper: :white, colors: [:green, :blue, :yellow, :red] },
  Scheme { paper: :black, colors: [:blue, :red, :white, :green] },
  Scheme { paper: :white, colors: [:black, :yellow, :red, :white] },
]

pub const routine_count = 6

// The moves for the attendant's card with this number. There's one more scheme than there are
// routines, so each routine comes round in new colors.
pub fn for_card(number: Size) -> List<Move> {
  scheme = schemes[number % schemes.size]
  painting = match number % routine_count {
    0 => sunburst(scheme.colors)
    1 => crossing(scheme.colors)
    2 => flower(scheme.colors)
    3 => rings(scheme.colors)
    4 => three_suns(scheme.colors)
    else => whirlpool(scheme.colors)
  }

  start: List<Move> = [:new_card(scheme.paper), :shift(Vec2.zero())]
  finish: List<Move> = [
    :say("Done. Let's slow down and look."),
    :shift(Vec2.zero()),
    :motor(6, false),
    :rest(5),
  ]
  start + painting + finish
}

// Holds the bottle still, this far from the spindle.
fn hold(pigment: Pigment, body: Body, spout: Spout, radius: F32, seconds: F32) -> List<Move> {
  at = direction(-0.5) * radius
  [:pick(pigment, body, spout), :reach(at, 0.4), :pour(at, seconds)]
}

// How long a ring of paint takes to draw, at this speed.
fn turns(count: F32, rpm: Rpm) -> F32 { count * 60 / F32(rpm) }

fn sunburst(colors: [Pigment; 4]) -> List<Move> {
  var moves: List<Move> = [
    :motor(54, false),
    :say("A puddle deepens at its edge until it breaks into rays."),
  ]
  moves += hold(colors[0], :thin, :stream, 0.3, turns(3, 54))
  moves += hold(colors[1], :thin, :stream, 0.2, turns(2, 54))
  moves += [:say("Later paint follows the tracks that are still wet.")]
  moves += hold(colors[2], :thin, :drops, 0.1, 2.9) + [:rest(8)]
  moves += [:say("Once they've dried, it has to find its own way."), :motor(66, true), :rest(4)]
  moves += hold(colors[3], :thin, :stream, 0.12, turns(2, 66)) + [:rest(6)]
  moves
    + hold(colors[1], :thick, :drops, 0.04, 0.85)
    + [:rest(2)]
    + hold(colors[2], :thick, :drops, 0, 0.4)
    + [:rest(4)]
}

fn crossing(colors: [Pigment; 4]) -> List<Move> {
  var moves: List<Move> = [
    :say("Paint lags behind the turn, so each reversal crosses the last rays."),
  ]
  for k, color in colors {
    moves += [:motor(80, k % 2 == 1), :rest(if k == 0 { 1 } else { 3 })]
    moves += hold(color, :thin, :stream, 0.26 - F32(k) * 0.07, turns(F32(min(4 - k, 3)), 80))
      + [:rest(5)]
  }

  moves + hold(colors[0], :thick, :drops, 0, 0.4) + [:rest(2)]
}

fn flower(colors: [Pigment; 4]) -> List<Move> {
  var moves: List<Move> = [
    :motor(0, false),
    :say("On a still card, a drop is held by its own edge."),
    :rest(1),
  ]
  moves += circle_of_drops(colors[0], 0.5, 16) + circle_of_drops(colors[1], 0.31, 8)
  moves += circle_of_drops(colors[2], 0.15, 8)
  moves += [:say("Now spin it. The outer drops feel the most pull, and go first.")]
  moves += [:motor(38, false), :rest(6), :motor(58, false), :rest(6)]
  moves
    + hold(colors[3], :thin, :drops, 0.04, 1)
    + [:rest(4)]
    + hold(colors[1], :thick, :drops, 0, 0.4)
    + [:rest(3)]
}

fn circle_of_drops(pigment: Pigment, radius: F32, count: Int) -> List<Move> {
  var moves: List<Move> = [:pick(pigment, :thin, :drops), :reach(vec2(radius, 0), 0.4)]
  for k in 0..count {
    at = direction(F32(k) * tau / F32(count)) * radius
    moves += [:reach(at, 0.12), :pour(at, 0.2)]
  }

  moves
}

fn rings(colors: [Pigment; 4]) -> List<Move> {
  var moves: List<Move> = [
    :motor(42, true),
    :say("A stream draws a ring, and each ring grows a fringe."),
    :rest(2),
  ]
  for k, radius in [F32(0.64), 0.48, 0.33, 0.19] {
    moves += hold(colors[k], :thin, :stream, radius, turns(if k < 2 { 2 } else { 1 }, 42))
      + [:rest(6)]
  }

  moves + hold(colors[0], :thick, :drops, 0.05, 1.3) + [:motor(64, true), :rest(6)]
}

fn three_suns(colors: [Pigment; 4]) -> List<Move> {
  var moves: List<Move> = [
    :motor(66, false),
    :say("Off center, paint flies from the spindle, wherever the card is."),
  ]
  for k in 0..3 {
    moves += [:shift(direction(F32(k) * tau / 3) * 0.3), :rest(1)]
    moves += hold(colors[k], :thin, :stream, 0.12, turns(2, 66)) + [:rest(11)]
  }

  moves
    + [:shift(Vec2.zero()), :rest(1)]
    + hold(colors[3], :thin, :stream, 0.06, turns(1, 66))
    + [:rest(5)]
}

fn whirlpool(colors: [Pigment; 4]) -> List<Move> {
  var moves: List<Move> = [
    :motor(36, false),
    :say("Thick paint is stiff enough to keep its shape."),
    :rest(1),
  ]
  for color in colors[..2] {
    moves += [
      :pick(color, :thick, :stream),
      :reach(vec2(0.7, 0), 0.8),
      :pour(vec2(0.08, 0), turns(3, 36)),
    ]
  }

  moves += [:say("But with enough speed it all gives way, and the colors marble.")]
  moves += [:motor(60, false), :rest(4)] + hold(colors[2], :thin, :drops, 0.2, 1) + [:rest(2)]
  moves + hold(colors[3], :thin, :drops, 0.1, 0.9) + [:rest(5)]
}
