test "the hive grows from five workers to seven, and dwindles again" {
  expect List.filled_by(week_count, week => workers_in(week))
    == [5, 5, 5, 5, 6, 6, 6, 6, 7, 7, 7, 7, 7, 7, 6, 6, 6, 6, 5, 5]
}

test "each month from May to September has four weeks" {
  for week in 0..week_count {
    expect month_of(week) == ["May", "June", "July", "August", "September"][week / 4]
  }
}
