import ../share/hours { Offset, Rating, Ratings, usual_ratings }

fn Day.ranked_hours(self) -> List<Hour> { @ranking().map(outcome => outcome.hour) }

fn fixed(offset: Offset, ratings: Ratings) -> LocalHours {
  local_hours(Hours { offset, ratings }, time.date(Moment.epoch()))
}

// Someone at UTC to whom every hour is forbidden, apart from those that are listed.
fn only(tally: Int, rated: [(Hour, Rating)]) -> Attendee {
  var ratings = List.filled(24, Rating.forbidden)
  for (hour, rating) in rated { ratings[hour] = rating }
  Attendee { id: "someone", hours: fixed(0, ratings), tally }
}

test "the person with the highest tally is spared, even if that costs more points in all" {
  ann = only(10, [(6, :slight), (22, :fine)])
  bo = only(0, [(6, :fine), (22, :brutal)])
  expect Day { attendees: [ann, bo] }.ranked_hours() == [22, 6]
}

test "a tie on the highest tally goes to the second highest, and then to the earlier hour" {
  ann = only(20, [(6, :fine), (7, :fine), (22, :fine), (23, :fine)])
  bo = only(10, [(6, :slight), (7, :fine), (22, :fine), (23, :fine)])
  cy = only(0, [(6, :fine), (7, :brutal), (22, :painful), (23, :painful)])
  expect Day { attendees: [cy, ann, bo] }.ranked_hours() == [22, 23, 7, 6]
}

test "hours that have begun or are taken aren't ranked" {
  ann = Attendee { ..only(0, [(6, :fine), (7, :fine), (8, :brutal)]), busy: [7] }
  expect Day { attendees: [ann], first_hour: 7 }.ranked_hours() == [8]
  expect Day { attendees: [ann], first_hour: 9 }.suggestion() is none
}

test "over a year of weekly calls, three continents share the burden evenly" {
  var attendees = [-480, 60, 540].map(offset => {
    Attendee { id: "{offset}", hours: fixed(offset, usual_ratings), tally: 0 }
  })

  for _ in 0..52 {
    hour = Day { attendees }.suggestion() else panic("some hours are open")
    for edit attendee in attendees { attendee.tally = attendee.tally_after(hour) }
    tallies = attendees.map(attendee => attendee.tally).sorted()
    expect tallies[2] - tallies[0] <= 5
  }
}

// ## A plain model

type SmallTally = Int where 0 <= it <= 8
type Quarters = Int where -48 <= it <= 56
data Drawn { quarters: Quarters, tally: SmallTally, changes: List<(Hour, Rating)> }

fn Drawn.ratings(self) -> Ratings {
  var ratings = copy usual_ratings
  for (hour, rating) in @changes { ratings[hour] = rating }
  ratings
}

fn Drawn.attendee(self) -> Attendee {
  Attendee { id: "someone", hours: fixed(@quarters * 15, @ratings()), tally: @tally }
}

// Walks through the call a minute at a time.
fn plain_tallies(attendees: [Drawn], hour: Int) -> List<Int>? {
  var tallies = List<Int>()
  for attendee in attendees {
    ratings = attendee.ratings()
    var worst = 0
    for minute in 0..60 {
      local_hour = (1440 + hour * 60 + minute + attendee.quarters * 15) / 60 % 24
      worst = max(worst, try ratings[local_hour].points)
    }

    tallies.push(attendee.tally + worst)
  }

  tallies.sorted_by(tally => -tally)
}

test "the ranking matches a plain model" (first: Drawn, second: Drawn, others: List<Drawn>) {
  drawn = [first, second] + others
  attendees = drawn.map(it => it.attendee())
  var expected = List<(List<Int>, Hour)>()
  for hour in 0..24 {
    if plain_tallies(drawn, hour) is some(tallies) { expected.push((tallies, hour)) }
  }

  expect Day { attendees }.ranked_hours() == expected.sorted().map(pair => pair.1)
}
