fn totals(meadow: Meadow, flower: Flower) -> List<Int> {
  List.filled_by(week_count, week => meadow.die(flower, week).sum(face => Int(face)))
}

test "a flush rises to its peak and fades again" {
  flush = Flush { peak: 5, reach: 4, height: 100 }
  expect List.filled_by(11, week => flush.bloom(week)) == [0, 0, 19, 56, 88, 100, 88, 56, 19, 0, 0]
}

test "every die reaches full bloom, and fades to almost nothing" (summer: Summer) {
  meadow = Meadow(summer)
  peaks = Flower.all.map(flower => totals(meadow, flower).max() else 0)
  expect peaks.sorted() == [33, 36, 37, 39, 39, 45]
  expect Flower.all.all(flower => totals(meadow, flower).any(total => total <= 6))
}

test "there's something worth finding in every week" (summer: Summer, week: Week) {
  meadow = Meadow(summer)
  expect Flower.all.any(flower => totals(meadow, flower)[week] >= 12)
}

test "a summer's number decides its blooms" {
  expect Meadow(7) == Meadow(7)
  expect Meadow(7).patches != Meadow(8).patches
}

test "each face of a die comes up about as often as the others" {
  always_open = Patch {
    full_die: [0, 1, 2, 3, 4, 5],
    flushes: [Flush { peak: 10, reach: 1000, height: 100 }],
  }

  var counts = [0; 6]
  for summer in 1..=100 {
    meadow = Meadow { summer, patches: List.filled(6, always_open) }
    for week in 0..week_count {
      for crowd in 0..3 { counts[meadow.roll(:sunspur, week, crowd)] += 1 }
    }
  }

  expect counts.all(count => 900 < count < 1100)
}
