// Which cards go to the counter, and what they look like there.
import shading { Vec2, vec2 }
import ../owner { Owner }
import ../picture { specks_in }
import ../setup { Setup }
import ../world { Rig, attended, squirted }

test "a card with no paint on it isn't kept" {
  var rig = Rig()
  rig.world.change_card(:black)
  expect rig.world.gallery.cards.is_empty() and rig.world.paper == :black
}

test "a finished card keeps its own paper and its picture, even if it's all dry" {
  var rig = squirted(Setup { rpm: 90 }, vec2(0.6, 0))
  rig.run(400)
  expect rig.tally().wet.total() == 0

  picture = rig.picture()
  rig.world.change_card(:black)
  rig.run(90)
  [card] = rig.world.gallery.cards else panic("there should be one card")
  expect card.picture.paper == :white and card.picture == picture and rig.marks().is_empty()
}

test "a card that's lifted just after a pour keeps all of that paint" {
  var rig = squirted(Setup { rpm: 0, body: :thick }, Vec2.zero())
  tally = rig.tally()
  rig.world.change_card(:white)
  expect specks_in(rig.world.gallery.cards[0].picture) == tally.poured.total()
}

fn numbers_of(rig: Rig, owner: Owner) -> List<Int> {
  rig.world.gallery.cards.filter(card => card.owner == owner).map(card => Int(card.number))
}

fn top_of_pile(rig: Rig, pile: Int) -> Int? {
  rig.world.gallery.cards.last_where(card => card.pile == pile).map(card => Int(card.number))
}

test "the viewer's card stays on top of its pile while the attendant paints twelve more" {
  set_time_limit(120s)
  var rig = Rig()
  rig.drip(vec2(0.5, 0))
  picture = rig.picture()
  rig.let_attendant_finish(12)
  expect numbers_of(rig, :viewer) == [0] and top_of_pile(rig, 0) == 0
  expect numbers_of(rig, :attendant) == [6, 7, 8, 9, 10, 11, 12]
  expect rig.world.gallery.cards.any(card => card.number == 0 and card.picture == picture)
}

test "one drop on the attendant's card keeps it on top while the attendant paints nine more" {
  set_time_limit(120s)
  var rig = attended()
  rig.setup.spout = :drops
  rig.drip(vec2(0.7, 0))
  rig.let_attendant_finish(9)
  expect numbers_of(rig, :viewer) == [0] and top_of_pile(rig, 0) == 0
  expect numbers_of(rig, :attendant) == [3, 4, 5, 6, 7, 8, 9]
}

test "on a counter that's full of the viewer's cards, only another of the viewer's is kept" {
  set_time_limit(120s)
  var rig = Rig()
  for _ in 0..8 {
    rig.drip(vec2(0.5, 0))
    rig.world.change_card(:white)
  }

  rig.let_attendant_finish(1)
  rig.run(40, seconds: 0.1)
  expect numbers_of(rig, :viewer) == [0, 1, 2, 3, 4, 5, 6, 7]
  expect rig.tally().wet.total() > 0

  rig.world.change_card(:white)
  rig.dismiss_attendant()
  rig.drip(vec2(0.5, 0))
  rig.world.change_card(:white)
  expect numbers_of(rig, :viewer) == [1, 2, 3, 4, 5, 6, 7, 8]
}
