fn totals(meadow: Meadow, flower: Flower) -> List<Int> {
  List.filled_by(week_count, week => meadow.die(flower, week).sum(face => Int(face)))
}

test "a flush rises to its peak and fades again" {
  flush = Flush { peak: 5, reach: 4, height: 100 }
  expect List.filled_by(11, week => flush.bloom(week)) == [0, 0, 19, 56, 88, 100, 88, 56, 19, 0, 0]
}

test "every die reaches full bloom, and fades to almost nothing" (summer: Summer) {
  meadow = Meadow(summer)
  peaks = Flower.all.map(flower => totals(meadow, flower).max() else 0)
  expect peaks.sorted() == [33, 36, 37, 39, 39, 45]
  expect Flower.all.all(flower => totals(meadow, flower).any(total => total <= 6))
}

test "there's something worth finding in every week" (summer: Summer, week: Week) {
  meadow = Meadow(summer)
  expect Flower.all.any(flower => totals(meadow, flower)[week] >= 12)
}

test "a summer's number decides its blooms" {
  expect Meadow(7) == Meadow(7)
  expect Meadow(7).patches != Meadow(8).patches
}

// Every die here has the faces 0 to 5, all summer.
fn even_meadow(summer: Summer) -> Meadow {
  always_open = Patch {
    full_die: [0, 1, 2, 3, 4, 5],
    flushes: [Flush { peak: 10, reach: 1000, height: 100 }],
  }

  Meadow { summer, patches: List.filled(6, always_open) }
}

test "each face of a die comes up about as often as the others" {
  var counts = [0; 6]
  for summer in 1..=100 {
    meadow = even_meadow(summer)
    for week in 0..week_count {
      for crowd in 0..3 { counts[meadow.roll(:sunspur, week, crowd)] += 1 }
    }
  }

  expect counts.all(count => 900 < count < 1100)
}

// If two did, one roll would give the other away.
test "no two places share their luck, in any week or at any patch" {
  meadows = List.filled_by(20, i => even_meadow(i + 1))
  var histories = Set<List<Face>>()
  for flower in Flower.all {
    for week in 0..20 {
      for crowd in 0..7 {
        histories.add(meadows.map(meadow => meadow.roll(flower, week, crowd)))
      }
    }
  }

  expect histories.size == 6 * 20 * 7
}

test "any flower may be the one that's best in the first week" {
  firsts = List.filled_by(60, i => Flower.all.max_by(flower => totals(Meadow(i + 1), flower)[0]))
  expect Set.of(firsts).size == 6
}
