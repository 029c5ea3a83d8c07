import ./placement { Early, Few, hour, last_hour }

test "a new length counts from the time that it's set, even if the clock was put back" {
  length = each(2, 4)
  var lengths = Lengths { current: 10 }
  lengths.change(4, hour(12))
  lengths.change(length, hour(9))
  expect [8, 9, 11, 12].map(it => lengths.at(hour(it))) == [10, length, length, length]
}

test "each hour has the length that was last set for it" (changes: List<(Few, Early)>) {
  var lengths = Lengths { current: 3 }, by_hour = List.filled(last_hour, 3)
  for (length, since) in changes {
    lengths.change(length, hour(since))
    by_hour[since..].fill(length)
    for number, expected in by_hour { expect lengths.at(hour(number)) == expected }
  }
}
