const week: List<Night> = [
  Night { number: 1, sight: Sight { to_sun: 40.0, dust_tail: 2.0, gas_tail: 5.0 } },
  Night { number: 2, sight: Sight { to_sun: 15.0, dust_tail: 30.0, gas_tail: 5.0 } },
  Night { number: 3, sight: Sight { to_sun: 0.0, dust_tail: 50.0, gas_tail: 50.0 } },
  Night { number: 4, sight: Sight { to_sun: 15.001, dust_tail: 1.0, gas_tail: 9.0 } },
  Night { number: 5, sight: Sight { to_sun: 180.0, dust_tail: 5.0, gas_tail: 5.0 } },
]

fn picks(glare: Degrees, count: Count) -> List<Int> {
  best_nights(week, glare, count).map(night => Int(night.number))
}

test "the longer tail decides, and a tie goes to the earlier night" {
  expect picks(0.0, 9) == [2, 4, 1, 5]
}

test "a night on the edge of the glare is left out, and doesn't use up a place" {
  expect picks(15.0, 2) == [4, 1]
}

test "there may be nothing to recommend" {
  expect picks(180.0, 9).is_empty()
  expect best_nights([], 15.0, 9).is_empty()
}
