// How someone feels about each hour of their day, and what a call would therefore cost them.

// An hour of the day, which is named by when it begins.
pub type Hour = Int where 0 <= it < 24

pub type Points = Int where 0 <= it <= 5

// How many minutes someone's clocks are ahead of UTC.
pub type Offset = Int
  where -720 <= it <= 840 and it % 15 == 0, "Choose an offset from UTC−12:00 to UTC+14:00."

pub table Rating | points: Points? | label: Str {
  fine           | 0               | "Fine"
  slight         | 1               | "Slight"
  awkward        | 2               | "Awkward"
  tiring         | 3               | "Tiring"
  painful        | 4               | "Painful"
  brutal         | 5               | "Brutal"
  forbidden      | none            | "Forbidden"
}

// There's a rating for each local hour, starting at midnight.
pub type Ratings = List<Rating> where it.size == 24, "Rate each of the 24 hours."

pub data Hours { offset: Offset, ratings: Ratings }

// What the form offers someone who hasn't saved their own ratings yet.
table usual_rating(hour: Hour) -> Rating {
  0            => :brutal
  1..=4        => :forbidden
  5            => :brutal
  6 or 23      => :painful
  7 or 22      => :tiring
  20..=21      => :awkward
  8 or 18..=19 => :slight
  else         => :fine
}

pub const usual_ratings: Ratings = List.filled_by(24, hour => usual_rating(hour))
