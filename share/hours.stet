// How someone feels about each hour of their day, and what a call would therefore cost them.
import time
import tzdata
import zone { Zone }
import ./meeting { start_of }

// An hour of the day, which is named by when it begins.
pub type Hour = Int where 0 <= it < 24

pub type Points = Int where 0 <= it <= 5

// How many minutes someone's clocks are ahead of UTC.
pub type Offset = Int
  where -720 <= it <= 840 and it % 15 == 0, "Choose an offset from UTC−12:00 to UTC+14:00."

// A name in IANA's database of time zones, such as America/Los_Angeles.
pub type ZoneName = Text where tzdata.load(it) is not none

pub table Rating | points: Points? | label: Str {
  fine           | 0               | "Fine"
  slight         | 1               | "Slight"
  awkward        | 2               | "Awkward"
  tiring         | 3               | "Tiring"
  painful        | 4               | "Painful"
  brutal         | 5               | "Brutal"
  forbidden      | none            | "Forbidden"
}

// There's a rating for each local hour, starting at midnight.
pub type Ratings = List<Rating> where it.size == 24, "Rate each of the 24 hours."

// `offset` only counts for someone who has no zone.
pub data Hours { offset: Offset, ratings: Ratings, zone: ZoneName? = none }

// What the form offers someone who hasn't saved their own ratings yet.
table usual_rating(hour: Hour) -> Rating {
  0            => :brutal
  1..=4        => :forbidden
  5            => :brutal
  6 or 23      => :painful
  7 or 22      => :tiring
  20..=21      => :awkward
  8 or 18..=19 => :slight
  else         => :fine
}

pub const usual_ratings: Ratings = List.filled_by(24, hour => usual_rating(hour))

// The rating of the local hour that a minute of the UTC day falls in.
pub fn rating_at(ratings: Ratings, utc_minute: Int, offset: Int) -> Rating {
  require 0 <= utc_minute < 1440

  // The clocks there are `offset` minutes ahead, which may be on the day before or the day after.
  claim every day in -1..=1 {
    every hour: Hour {
      if 0 <= utc_minute + offset - day * 1440 - hour * 60 < 60 { result == ratings[hour] }
    }
  }

  ratings[(utc_minute + offset).floor_mod(1440) / 60]
}

// ## Going by someone's clock
// Only the server calls these. A page that did would have to download every zone's rules.

// How many minutes their clock is ahead of UTC at that moment. It isn't always an Offset, since the
// planner takes dates from before clocks were set in quarter hours.
pub fn Hours.offset_at(self, at: Moment) -> Int {
  claim result == @minutes_ahead(at)

  @offset_by(@zone_rules(), at)
}

// What a call that starts at this UTC hour would cost, or none if it's forbidden. It may cover
// parts of two local hours, and the clocks may change during it, so its worst minute counts.
pub fn Hours.points_at(self, date: time.Date, hour: Hour) -> Points? {
  claim (result is none) == any minute in 0..60 { @rating_during(date, hour, minute) is :forbidden }
  claim if result is some(points) {
    every minute in 0..60 {
      @rating_during(date, hour, minute).points is some(rated) and rated <= points
    } and any minute in 0..60 { @rating_during(date, hour, minute).points == points }
  }

  (rules, starts) = (@zone_rules(), start_of(date, hour))
  var worst: Points = 0
  for minute in 0..60 {
    invariant every earlier in 0..minute {
      @rating_during(date, hour, earlier).points is some(rated) and rated <= worst
    }

    invariant if minute == 0 {
      worst == 0
    } else {
      any earlier in 0..minute { @rating_during(date, hour, earlier).points == worst }
    }

    offset = @offset_by(rules, starts + 1m * minute)
    rating = rating_at(@ratings, hour * 60 + minute, offset)
    prove rating == @rating_during(date, hour, minute)
    worst = max(worst, try rating.points)
  }

  worst
}

fn Hours.zone_rules(self) -> Zone? { tzdata.load(try @zone) }

fn Hours.offset_by(self, rules: Zone?, at: Moment) -> Int {
  if rules is some(known) { known.offset_at(at).seconds.floor_div(60) } else { @offset }
}

// The claims have their own versions of `offset_at` and `rating_at`, so that a slip in those is
// noticed.
pub spec fn Hours.minutes_ahead(self, at: Moment) -> Int {
  name = @zone else return @offset
  (tzdata.load(name) else never).offset_at(at).seconds.floor_div(60)
}

// Their rating of the hour that their clock shows, this many minutes into a call.
pub spec fn Hours.rating_during(self, date: time.Date, hour: Hour, minute: Int) -> Rating {
  opaque

  ahead = @minutes_ahead(start_of(date, hour) + 1m * minute)
  @ratings[(hour * 60 + minute + ahead).floor_mod(1440) / 60]
}
