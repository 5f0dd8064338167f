// The `who` in a planner's address, which has the attendees' ids, separated by commas. It's none
// for everyone.

// An address can't tell an empty text from none.
pub fn who_text(ids: [Text]) -> Text {
  if ids.is_empty() { "nobody" } else { ids.join(",") }
}

pub fn ids_in(who: Text?) -> List<Text>? { (try who).split(',').list().map(id => Text(id)) }
