// The ways in which a roster can be wrong, and the complaint that each one gets.

pub type Mistake =
  | no_servers
  | odd_line_break(line_number: Int)
  | unprintable(line_number: Int)
  | malformed(line_number: Int)
  | comma(line_number: Int, word: Text)
  | listed_twice(line_number: Int, name: Text)
  | look_alike(line_number: Int, word: Text, earlier_line_number: Int)
  | unknown_contact(line_number: Int, name: Text)

pub fn Mistake.message(self) -> Text {
  match self {
    :no_servers => "the roster lists no servers"
    :odd_line_break(line_number) =>
      "line {line_number}: there's a line break that isn't LF or CR LF"
    :unprintable(line_number) => "line {line_number}: there's a character that can't be printed"
    :malformed(line_number) =>
      "line {line_number}: expected NAME proposes BASELINE [or BASELINE]... [knows NAME...]"
    :comma(line_number, word) => "line {line_number}: {word} has a comma in it"
    :listed_twice(line_number, name) => "line {line_number}: {name} is already listed"
    :look_alike(line_number, word, earlier) =>
      "line {line_number}: {word} looks like a word on line {earlier}, but its characters differ"
    :unknown_contact(line_number, name) =>
      "line {line_number}: the contact {name} has no line of its own"
  }
}
