// Ann and Bo are booked, and it costs them these points.
fn sample(status: Status, ann: Points, bo: Points) -> Meeting {
  seats = [("ann", ann), ("bo", bo)].map(((person_id, points)) => {
    Seat { person_id, offset: 0, points, tally: 0 }
  })

  date = time.date(Moment.epoch())
  booking = Booking { date, hour: 9, seats, suggested_hour: 9, suggested_highest: max(ann, bo) }
  Meeting { details: Details { title: "Sync" }, booking, status, booked_by: "ann" }
}

test "a tally counts just the calls that someone came to, and each of them once" {
  meetings = [
    sample(:held(["ann", "ann", "bo"]), 1, 5),
    sample(:held(["bo", "cy"]), 2, 1),
    sample(:canceled, 4, 4),
    sample(:booked, 3, 2),
  ]

  expect ["ann", "bo", "cy"].map(id => tally_of(meetings, id)) == [1, 6, 0]
  expect ["ann", "bo", "cy"].map(id => booked_points_of(meetings, id)) == [3, 2, 0]
}

test "a link is to a web page, and fits on one line" {
  expect is_web_address("https://meet.example/abc?pwd=1")
  expect not is_web_address(each("javascript:alert(1)", "meet.example", "https://", "https://a\nb"))
}

expect Title.of("Sync\r\nBcc: someone") is none and Title.of("Réunion") is not none
