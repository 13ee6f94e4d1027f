import ./samples { booking }

test "a whole ballroom overlaps each of its thirds, which don't overlap each other" {
  expect booking("A-C", 10, 2).overlaps(booking(each("A", "B", "C"), 11, 1))
  expect not booking("A", 10, 2).overlaps(booking("B-C", 10, 2))
}

test "setup days take up the floor too" {
  expect not booking("A", 10, 2).overlaps(booking("A", 13, 1, setup_days: 1))
  expect booking("A", 10, 2).overlaps(booking("A", 13, 1, setup_days: 2))
}

test "different halls never overlap" {
  expect not booking("A", 10, 2).overlaps(booking("A", 10, 2, hall: 2))
}

test "the shared lanes are the rooms and days that both need" {
  shared = booking("A-B", 10, 2).lanes_shared_with(booking("B-C", 11, 3, setup_days: 1))
  expect shared.map(lane => (Int(lane.room), Int(lane.day))) == [(1, 10), (1, 11)]
}

test "dates stay on the calendar" {
  expect Dates.checked(latest_day, 1, 0) is not none and Dates.checked(latest_day, 2, 0) is none
  expect Dates.checked(earliest_day, 1, 0) is not none and Dates.checked(earliest_day, 1, 1) is none
  expect Dates.checked(0, each(0, max_days + 1), 0) is none
  expect time.Date.from_day_number(earliest_day).year == 0
  expect time.Date.from_day_number(latest_day).year == 9999
}
