test "every routine starts a card, pours in four colors over it, and ends within a minute" {
  number: Size = each(0..routines.routine_count)
  var attendant = Attendant(Setup {}, number), colors = Set<Int>(), frames = 0
  expect attendant.step(1 / 60.0) is not none
  while attendant.step(1 / 60.0) is none {
    frames += 1
    if attendant.hand.is_squeezing {
      colors.add(Int(attendant.setup.pigment))
      expect attendant.hand.at.length() + attendant.setup.shift.length() < 0.9
    }
  }

  expect colors.size == 4 and 20 * 60 < frames < 60 * 60
}
