// The master and the first inputs have these levels, and the rest are off.
fn mix_with(levels: [i16]) -> Mix {
  var mix = Mix()
  for number, value in levels { mix.blocks[number].set(:level, value) }
  mix
}

// Each block that moves, with its new level.
fn moved(mix: Mix, spared: InputNumber, amount: Amount) -> List<(Int, i16)> {
  var desk = Desk(), levels = List<(Int, i16)>()
  desk.mixes[31] = mix
  for number, move in (Shift { spared, amount }).moves_in(desk, 31) {
    change = move else continue
    expect change.id == FieldId { mix: 31, number, field: :level }
    levels.push((number, change.value))
  }

  levels
}

test "the master, the spared input and those that are off stay where they are" {
  mix = mix_with([-60, 100, -100, -900, -899])
  expect moved(mix, 1, 200) == [(2, 100), (4, -699)]
  expect moved(mix, 4, -1) == [(1, 99), (2, -101)]
  expect moved(mix, 1, 0) == []
}

test "a level that would go below -900 stops there" {
  expect moved(mix_with([0, -869, -870, -871]), 64, -30) == [(1, -899), (2, -900), (3, -900)]
}

test "only a level that moves can go over the top" {
  mix = mix_with([100, 100, -100, 99])
  expect moved(mix, 1, 1) == [(2, -99), (3, 100)]
  expect moved(mix, 1, 2) fails Refusal.bad_value
  expect moved(mix, 2, 1) fails Refusal.bad_value
}
