// Tells apart people who have the same name.
import json { Json }

// The email address of each person whose name is shared, by their id. Only a chair is sent any.
pub data Namesakes { emails: Map<Text, Text> = Map() }

pub Namesakes is Json

pub fn Namesakes.email_of(self, id: Str) -> Text? { copy try @emails.get(id) }

// What to call someone in a sentence or a label.
pub fn Namesakes.label(self, id: Str, name: Str) -> Text {
  if @emails.get(id) is some(email) { "{name.trim()} ({email})" } else { name }
}
