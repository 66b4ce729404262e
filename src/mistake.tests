// Helpers for the tests of complaints. Their wording is written out here, apart from the code's.
import ./roster { Roster }

// The complaint that this roster gets, or "accepted".
pub fn complaint(text: Str) -> Text {
  _ = Roster.parse(text) catch found { return found.message() }
  "accepted"
}

pub fn malformed(line: Int) -> Text {
  "line {line}: expected NAME proposes BASELINE [or BASELINE]... [knows NAME...]"
}

pub fn unprintable(line: Int) -> Text { "line {line}: there's a character that can't be printed" }

pub fn respelled(line: Int, word: Str, earlier_line: Int) -> Text {
  "line {line}: {word} looks like a word on line {earlier_line}, but its characters differ"
}
