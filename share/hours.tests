const any_day = time.date(Moment.epoch())

fn usual_at(offset: Offset) -> Hours { Hours { offset, ratings: usual_ratings } }

test "a call is rated by the local hour that it falls in, across midnight in either direction" {
  expect usual_at(540).points_at(any_day, 13) == 3     // 22:00 in Tokyo
  expect usual_at(540).points_at(any_day, 16) is none  // 01:00 the next day
  expect usual_at(-480).points_at(any_day, 7) == 4     // 23:00 the day before, in Vancouver
  expect usual_at(840).points_at(any_day, 23) == 0     // 13:00 the next day, in Kiritimati
}

test "a call that covers parts of two local hours takes the worse of them" {
  expect usual_at(330).points_at(any_day, 16) == 3     // 21:30 to 22:30 in Pune
  expect usual_at(330).points_at(any_day, 2) == 3      // 07:30 to 08:30
  expect usual_at(330).points_at(any_day, 19) is none  // 00:30 to 01:30
  expect usual_at(345).points_at(any_day, 23) is none  // 04:45 to 05:45 in Kathmandu
}

test "a call that ends as a forbidden hour begins is allowed" {
  expect usual_at(0).points_at(any_day, 0) == 5
}

fn date_of(text: Str) -> time.Date { time.Date.parse(text) else panic("that isn't a date") }

// Adelaide's clocks change at 16:30 UTC.
test "a call during which the clocks jump or go back goes by each minute as it's shown" {
  var dan = Hours { ..usual_at(0), zone: "Australia/Adelaide" }
  dan.ratings[1] = :slight
  dan.ratings[3] = :painful
  expect dan.points_at(date_of("2027-10-01"), 16) is none  // 01:30 to 02:30
  expect dan.points_at(date_of("2027-10-02"), 16) == 4     // 01:30 to 02:00, then 03:00 to 03:30

  dan.ratings[2] = :awkward
  dan.ratings[3] = :forbidden
  expect dan.points_at(date_of("2027-04-02"), 16) is none  // 02:30 to 03:30
  expect dan.points_at(date_of("2027-04-03"), 16) == 2     // 02:30 to 03:00, then 02:00 to 02:30
}

// A seat saves an Offset, so newer zone data mustn't bring one that doesn't fit. Each zone's rules
// have begun to repeat long before the last year here.
test "every offset that a zone will have fits in a seat" {
  for name in tzdata.names() {
    rules = tzdata.load(name) else never
    var at = date_of("2027-01-01").start_of_day()
    while time.date(at).year < 2100 {
      seconds = rules.offset_at(at).seconds
      expect seconds % 60 == 0 and Offset.of(seconds / 60) is not none
      at = rules.next_change(at) else break
    }
  }
}
