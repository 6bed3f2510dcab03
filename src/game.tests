import ./sample { adel, dina, hoda, laila, mona, nabil, short_week }

test "each delivery earns a note and brings the next parcel" {
  var game = Game.new(short_week())
  expect game.notebook().is_empty()
  expect game.deliver(hoda) == :accepted(sample.notes()[0])
  expect game.notebook() == sample.notes()[..1] and game.address() == sample.parcels()[1].address
  expect game.deliver(nabil) == :accepted(sample.notes()[1])
  expect game.is_over()
}

test "a wrong delivery says which parts failed" {
  var game = Game.new(short_week())
  expect game.deliver(mona) == :refused(Miss { resident: mona, fitted: [true, false] })
  expect game.deliver(dina) == :refused(Miss { resident: dina, fitted: [false, true] })
  expect game.deliver(laila) == :refused(Miss { resident: laila, fitted: [false, false] })
  expect game.delivered == 0 and game.notebook().is_empty()
}

test "a wrong door is remembered once, until the parcel is delivered" {
  var game = Game.new(short_week())
  for id in [mona, dina, mona] { _ = game.deliver(id) }
  expect game.misses.map(miss => miss.resident) == [dina, mona]
  _ = game.deliver(hoda)
  expect game.misses.is_empty()
}

test "a game that begins later has the earlier notes" {
  var game = Game.new(short_week(), 1)
  expect game.deliver(adel) == :refused(Miss { resident: adel, fitted: [true, false] })
}

test "trying the same wrong door again costs nothing" {
  var game = Game.new(short_week())
  for id in [mona, mona, mona, hoda] { _ = game.deliver(id) }
  expect game.tips == 10
}

test "each wrong door halves the tip, down to five pounds" {
  wrong_doors = each(0..=3)
  var game = Game.new(short_week())
  for id in [mona, dina, laila][..wrong_doors] { _ = game.deliver(id) }
  expect game.tips == 0
  _ = game.deliver(hoda)
  expect game.tips == [20, 10, 5, 5][wrong_doors] and game.next_tip() == 20
}
