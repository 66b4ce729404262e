// Helpers for the tests of complaints. Their wording is written out here, apart from the code's.
import ./roster { Roster }

// The complaint that this roster gets, or "accepted".
pub fn complaint(text: Str) -> Text {
  _ = Roster.parse(text) catch found { return found.message() }
  "accepted"
}

pub fn malformed(line_number: Int) -> Text {
  "line {line_number}: expected NAME proposes BASELINE [or BASELINE]... [knows NAME...]"
}

pub fn unprintable(line_number: Int) -> Text {
  "line {line_number}: there's a character that can't be printed"
}

pub fn respelled(line_number: Int, word: Str, earlier: Int) -> Text {
  "line {line_number}: {word} looks like a word on line {earlier}, but its characters differ"
}
