fn usual_at(offset: Offset) -> Hours { Hours { offset, ratings: usual_ratings } }

test "a call is rated by the local hour that it falls in, across midnight in either direction" {
  expect usual_at(540).points_at(13) == 3     // 22:00 in Tokyo
  expect usual_at(540).points_at(16) is none  // 01:00 the next day
  expect usual_at(-480).points_at(7) == 4     // 23:00 the day before, in Vancouver
  expect usual_at(840).points_at(23) == 0     // 13:00 the next day, in Kiritimati
}

test "a call that covers parts of two local hours takes the worse of them" {
  expect usual_at(330).points_at(16) == 3     // 21:30 to 22:30 in Pune
  expect usual_at(330).points_at(2) == 3      // 07:30 to 08:30
  expect usual_at(330).points_at(19) is none  // 00:30 to 01:30
  expect usual_at(345).points_at(23) is none  // 04:45 to 05:45 in Kathmandu
}

test "a call that ends as a forbidden hour begins is allowed" {
  expect usual_at(0).points_at(0) == 5
}
