import ./samples { plans_from, poured_left }

test "a keeper who stays at one patch catches its whole bloom, and misses the rest" (
  summer: Summer,
) {
  ending = poured_left(summer, plans_from([:sunspur])).ending() else panic("it should be over")
  for bloom in blooms(ending) {
    totals =
      List.filled_by(20, week => ending.meadow.die(bloom.flower, week).sum(face => Int(face)))
    weeks = List.filled_by(20, week => Week(week)).filter(week => totals[week] >= 24)
    expect totals[bloom.peak] == totals.max()
    if bloom.flower == :sunspur {
      expect bloom.caught == weeks and bloom.missed.is_empty()
    } else {
      expect bloom.missed == weeks and bloom.caught.is_empty()
    }
  }
}

test "scouting beats scattering, and knowing the dice beats scouting" {
  summer = each(1..=10)
  scattered = earnings(poured_left(summer, plans_from(Flower.all)).drops)
  expect scattered < scouts_earnings(Meadow(summer)) < informed_earnings(Meadow(summer))
}

test "both rivals pour by the scout's rule" {
  expect (scouts_earnings(Meadow(7)), informed_earnings(Meadow(7))) == (1725, 2042)
  expect (scouts_earnings(Meadow(4242)), informed_earnings(Meadow(4242))) == (1464, 1863)
}
