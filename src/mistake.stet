// The ways in which a roster can be wrong, and the complaint that each one gets.

pub type Mistake =
  | no_servers
  | odd_line_break(line: Int)
  | unprintable(line: Int)
  | malformed(line: Int)
  | comma(line: Int, word: Text)
  | listed_twice(line: Int, name: Text)
  | look_alike(line: Int, word: Text, earlier_line: Int)
  | unknown_contact(line: Int, name: Text)

pub fn Mistake.message(self) -> Text {
  match self {
    :no_servers => "the roster lists no servers"
    :odd_line_break(line) => "line {line}: there's a line break that isn't LF or CR LF"
    :unprintable(line) => "line {line}: there's a character that can't be printed"
    :malformed(line) =>
      "line {line}: expected NAME proposes BASELINE [or BASELINE]... [knows NAME...]"
    :comma(line, word) => "line {line}: {word} has a comma in it"
    :listed_twice(line, name) => "line {line}: {name} is already listed"
    :look_alike(line, word, earlier_line) =>
      "line {line}: {word} looks like a word on line {earlier_line}, but its characters differ"
    :unknown_contact(line, name) => "line {line}: the contact {name} has no line of its own"
  }
}
