// Splits one line of a roster into words, as far as its comment. It refuses the characters that
// could make a line read differently from how it looks.
import unicode
import ./mistake { Mistake }

// The words of a line, as far as its comment.
pub spec fn words_of(line: Str) -> [Str] {
  words = unicode.words(line)
  words[..(words.find_where(word => word.starts_with("#")) else words.size)]
}

// There's a # with nothing visible before it.
pub spec fn shows_as_comment(chars: [Char]) -> Bool {
  any at in 0..chars.size {
    chars[at] == '#' and every before in 0..at { unicode.is_default_ignorable(chars[before]) }
  }
}

// Joining files can leave these at the start of any line.
pub fn trim_byte_order_marks(line: Str) -> Str {
  // It removes nothing but marks. Sizes are in bytes, and each mark takes three.
  claim line == "\u{feff}".repeat((line.size - result.size) / 3) + result
  claim not result.starts_with("\u{feff}")

  var rest = line
  while rest.strip_prefix("\u{feff}") is some(after) { rest = after }
  rest
}

pub fn read_words(line: Str, line_number: Int) -> List<Str> {
  claim if succeeds {
    result.size == words_of(line).size and every at, word in result { word == words_of(line)[at] }
  }

  claim if succeeds {
    every word in result { not shows_as_comment(word.char_list()) }
  }

  // An editor may show this as two lines, and a comment on the first would hide the second. A break
  // at either end of the line can hide nothing, so those are trimmed, and CR CR LF is accepted.
  if unicode.trim(line).chars.any(is_line_break) { fail Mistake.odd_line_break(line_number) }
  var words = List<Str>()
  for word in unicode.words(line) {
    if word.starts_with("#") { break }
    if word.chars.any(is_unprintable) or looks_like_comment(word) {
      fail Mistake.unprintable(line_number)
    }

    words.push(word)
  }

  words
}

fn is_line_break(char: Char) -> Bool {
  char is '\n' | '\r' | '\u{b}' | '\u{c}' | '\u{85}' | '\u{2028}' | '\u{2029}'
}

fn is_unprintable(char: Char) -> Bool {
  // The braille blank, the annotation marks, the object mark and the null notehead show as nothing,
  // though Unicode calls them neither ignorable nor spaces.
  char.is_unsafe_to_print() or char is '\u{2800}' | '\u{fff9}'..='\u{fffc}' | '\u{1d159}'
}

// Whether the first character that shows is a #. After invisible characters, a # looks like the
// start of a comment but isn't one, so a line that was commented out could become a server. The
// invisible characters are the fault, so the word is refused as unprintable.
fn looks_like_comment(word: Str) -> Bool {
  word.char_list().first_where(char => not unicode.is_default_ignorable(char)) == '#'
}
