// Puts the ranking's reasons into words.
import ../../share/clock
import ../../share/meeting { Booking }
import ../../share/names { Namesakes }
import ../../src/planning { Plan, Timeline }
import ./parts { points_text }

// Why `choice` has its place among the plan's choices, a sentence at a time.
pub fn explain(plan: Plan, namesakes: Namesakes, choice: Booking) -> List<Text> {
  best = plan.choices.first() else return []
  highest =
    "It leaves the highest tally at {choice.highest()} ({highest_names(plan, namesakes, choice)})"
  if choice.hour != best.hour {
    return ["{highest}.", "Beside the suggested {hour_of(best)}, it {shortfall(choice, best)}."]
  }

  runner_up = plan.choices.get(1) else return ["{highest}.", "No other hour is open."]
  var reasons: List<Text> = [
    "{highest}, and no open hour leaves it lower.",
    "The next best, {hour_of(runner_up)}, {shortfall(runner_up, best)}.",
  ]

  cheapest = plan.choices.min_by(other => other.total_points()) else never
  if cheapest.total_points() < best.total_points() {
    reasons.push(
      "{hour_of(cheapest)} costs less in all, {points_text(cheapest.total_points())} against {best.total_points()}, but it {shortfall(cheapest, best)}."
    )
  }

  reasons
}

// The attendees whose tally would be the highest, or how many they are if that's a crowd.
pub fn highest_names(plan: Plan, namesakes: Namesakes, choice: Booking) -> Text {
  at_top = plan.timelines.filter(it => choice.seat_of(it.id)?.tally_after() == choice.highest())
  if at_top.size > 3 {
    "{at_top.size} people"
  } else {
    at_top.map(it => namesakes.label(it.id, it.name)).join(", ")
  }
}

// Says where an hour first falls behind a better one, going down from the highest tally.
fn shortfall(worse: Booking, better: Booking) -> Text {
  (ours, theirs) = (descending(worse), descending(better))
  for place, tally in ours {
    if tally == theirs[place] { continue }
    return "leaves the {place_name(place)} tally at {tally} instead of {theirs[place]}"
  }

  "is just as fair, and a tie goes to the earlier hour"
}

fn descending(choice: Booking) -> List<Int> {
  choice.seats.map(seat => seat.tally_after()).sorted().reversed()
}

fn place_name(place: Int) -> Text {
  if place == 0 { "highest" } else { "{ordinal(place + 1)} highest" }
}

pub fn ordinal(number: Int) -> Text {
  ending = match (number / 10 % 10, number % 10) {
    (1, _) => "th"
    (_, 1) => "st"
    (_, 2) => "nd"
    (_, 3) => "rd"
    else => "th"
  }

  "{number}{ending}"
}

fn hour_of(choice: Booking) -> Text { "{clock.hour_text(choice.hour)} UTC" }

// Counts each hour once, under the first of these reasons that applies to it.
pub fn hours_summary(plan: Plan) -> Text {
  var forbidden = 0
  for hour in plan.first_hour..24 {
    if plan.timelines.any(timeline => timeline.slots[hour] is :forbidden) { forbidden += 1 }
  }

  taken = 24 - plan.choices.size - plan.first_hour - forbidden
  counts = [
    (plan.choices.size, "open to everyone"),
    (plan.first_hour, "already begun"),
    (forbidden, "forbidden to someone"),
    (taken, "taken by another call"),
  ]

  parts = counts.filter(((count, _)) => count > 0).map(((count, reason)) => "{count} {reason}")
  "Of the 24 hours: {parts.join(", ")}."
}

// How many hours would be open if this attendee were left out.
pub fn hours_open_without(plan: Plan, absent: Timeline) -> Int {
  others = plan.timelines.filter(it => it.id != absent.id)
  var count = 0
  for hour in plan.first_hour..24 {
    if others.all(other => other.slots[hour] is :costs(_)) { count += 1 }
  }

  count
}

expect [1, 2, 3, 4, 11, 12, 21].map(ordinal).join(" ") == "1st 2nd 3rd 4th 11th 12th 21st"
