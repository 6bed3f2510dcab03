import ./sample { adel, dina, hoda, laila, mona, nabil, short_week }

test "each delivery earns a note and brings the next parcel" {
  var game = Game.new(short_week())
  expect game.notebook().is_empty()
  expect game.deliver(hoda) == :accepted(sample.notes()[0])
  expect game.notebook() == sample.notes()[..1] and game.label() == sample.parcels()[1].label
  expect game.deliver(nabil) == :accepted(sample.notes()[1])
  expect game.is_over()
}

test "a wrong door says which lines failed" {
  var game = Game.new(short_week())
  expect game.deliver(mona) == :refused(WrongDoor { resident: mona, fitted: [true, false] })
  expect game.deliver(dina) == :refused(WrongDoor { resident: dina, fitted: [false, true] })
  expect game.deliver(laila) == :refused(WrongDoor { resident: laila, fitted: [false, false] })
  expect game.delivered == 0 and game.notebook().is_empty()
}

test "a wrong door is remembered once, until the parcel is delivered" {
  var game = Game.new(short_week())
  for id in [mona, dina, mona] { _ = game.deliver(id) }
  expect game.wrong_doors.map(door => door.resident) == [dina, mona]
  _ = game.deliver(hoda)
  expect game.wrong_doors.is_empty()
}

test "a game that begins later has the earlier notes" {
  var game = Game.new(short_week(), 1)
  expect game.deliver(adel) == :refused(WrongDoor { resident: adel, fitted: [true, false] })
}

test "trying the same wrong door again costs nothing" {
  var game = Game.new(short_week())
  for id in [mona, mona, mona, hoda] { _ = game.deliver(id) }
  expect game.tips == 10
}

test "each wrong door halves the tip, down to five pounds" {
  wrong_doors = each(0..=3)
  var game = Game.new(short_week())
  for id in [mona, dina, laila][..wrong_doors] { _ = game.deliver(id) }
  expect game.tips == 0
  _ = game.deliver(hoda)
  expect game.tips == [20, 10, 5, 5][wrong_doors] and game.next_tip() == 20
}

test "a call costs as much as one more wrong door, wherever it comes and however often" {
  wrong_doors = each(0..=3)
  doors_before_call = each(0..=wrong_doors)
  var game = Game.new(short_week())
  doors = [mona, dina, laila]
  for id in doors[..doors_before_call] { _ = game.deliver(id) }
  for _ in 0..each(1, 2) { game.ring() }
  for id in doors[doors_before_call..wrong_doors] { _ = game.deliver(id) }
  _ = game.deliver(hoda)
  expect game.tips == [10, 5, 5, 5][wrong_doors]
}

test "the uncle's answer lasts from the call until the parcel is delivered" {
  var game = Game.new(short_week())
  expect game.uncles_answer() is none
  game.ring()
  expect game.uncles_answer() == 3
  _ = game.deliver(mona)
  expect game.uncles_answer() == 3
  _ = game.deliver(hoda)
  expect game.uncles_answer() is none and game.next_tip() == 20
}

test "a call leaves the tips that were already earned" {
  var game = Game.new(short_week(), 1, 20)
  game.ring()
  expect game.tips == 20
  _ = game.deliver(nabil)
  expect game.tips == 30
}
