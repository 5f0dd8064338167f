// How someone feels about each hour of their day, and what a call would therefore cost them.
import tzdata

// An hour of the day, which is named by when it begins.
pub type Hour = Int where 0 <= it < 24

pub type Points = Int where 0 <= it <= 5

// How many minutes someone's clocks are ahead of UTC.
pub type Offset = Int
  where -720 <= it <= 840 and it % 15 == 0, "Choose an offset from UTC−12:00 to UTC+14:00."

// A name in IANA's database of time zones, such as America/Los_Angeles.
pub type ZoneName = Text where tzdata.load(it) is not none

pub table Rating | points: Points? | label: Str {
  fine           | 0               | "Fine"
  slight         | 1               | "Slight"
  awkward        | 2               | "Awkward"
  tiring         | 3               | "Tiring"
  painful        | 4               | "Painful"
  brutal         | 5               | "Brutal"
  forbidden      | none            | "Forbidden"
}

// There's a rating for each local hour, starting at midnight.
pub type Ratings = List<Rating> where it.size == 24, "Rate each of the 24 hours."

// `offset` only counts for someone who has no zone.
pub data Hours { offset: Offset, ratings: Ratings, zone: ZoneName? = none }

// What the form offers someone who hasn't saved their own ratings yet.
table usual_rating(hour: Hour) -> Rating {
  0            => :brutal
  1..=4        => :forbidden
  5            => :brutal
  6 or 23      => :painful
  7 or 22      => :tiring
  20..=21      => :awkward
  8 or 18..=19 => :slight
  else         => :fine
}

pub const usual_ratings: Ratings = List.filled_by(24, hour => usual_rating(hour))

// The rating of the local hour that a minute of the UTC day falls in.
pub fn Hours.rating_at(self, utc_minute: Int) -> Rating {
  require 0 <= utc_minute < 1440

  // The clocks there are `offset` minutes ahead, which may be on the day before or the day after.
  claim every day in -1..=1 {
    every hour: Hour {
      if 0 <= utc_minute + @offset - day * 1440 - hour * 60 < 60 { result == @ratings[hour] }
    }
  }

  @ratings[(utc_minute + @offset).floor_mod(1440) / 60]
}

// What a call that starts at this UTC hour would cost, or none if it's forbidden. Where an offset
// isn't a whole number of hours, the call covers parts of two local ones, and the worse one counts.
pub fn Hours.points_at(self, hour: Hour) -> Points? {
  claim (result is none) == any minute in 0..60 { @rating_at(hour * 60 + minute) is :forbidden }
  claim if result is some(points) {
    every minute in 0..60 {
      @rating_at(hour * 60 + minute).points is some(rated) and rated <= points
    } and any minute in 0..60 { @rating_at(hour * 60 + minute).points == points }
  }

  (first, last) = (@rating_at(hour * 60), @rating_at(hour * 60 + 59))
  max(try first.points, try last.points)
}
