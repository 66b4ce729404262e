// The input: a line for each server, with the baseline that it proposes and the servers it knows.
//
//     alder proposes forge-47 knows birch cedar
import unicode

// A server's address, which is its position in the roster.
pub type Id = Size

pub type Baseline = Text

// All that one server knows when it starts.
pub data Listing { name: Text, proposal: Baseline, contacts: List<Id> }

pub type Roster { pub readonly listings: List<Listing> }
  claim @listings.size > 0

  // Every contact is a server.
  claim every listing in @listings {
    every contact in listing.contacts { contact < @listings.size }
  }

  // A name stands for one server.
  claim every j in 0..@listings.size {
    every i in 0..j { @listings[i].name != @listings[j].name }
  }

  // No second spelling gives a server another vote, or splits the votes for a baseline.
  claim every one in @listings {
    every other in @listings {
      not is_respelling(one.name, other.name) and not is_respelling(one.proposal, other.proposal)
    }
  }

// They differ, but only by case, invisible characters or how an accent was typed.
spec fn is_respelling(one: Text, other: Text) -> Bool {
  one != other
    and (unicode.fold_simple(one) == unicode.fold_simple(other)
      or appearance(one) == appearance(other))
}

pub type Mistake =
  | no_servers
  | odd_line_break(line: Int)
  | unprintable(line: Int)
  | malformed(line: Int)
  | listed_twice(line: Int, name: Text)
  | look_alike(line: Int, word: Text, earlier_line: Int)
  | unknown_contact(line: Int, name: Text)

pub fn Mistake.message(self) -> Text {
  match self {
    :no_servers => "the roster lists no servers"
    :odd_line_break(line) => "line {line}: there's a line break that isn't LF or CR LF"
    :unprintable(line) => "line {line}: there's a character that can't be printed"
    :malformed(line) => "line {line}: expected NAME proposes BASELINE [knows NAME...]"
    :listed_twice(line, name) => "line {line}: {name} is already listed"
    :look_alike(line, word, earlier_line) =>
      "line {line}: {word} looks like a word on line {earlier_line}, but its characters differ"
    :unknown_contact(line, name) => "line {line}: the contact {name} has no line of its own"
  }
}

// A line whose contacts are still names, since they may be listed further down.
data Entry { line: Int, name: Text, proposal: Baseline, contacts: List<Text> }

// The words of a line, as far as its comment.
spec fn words_of(line: Str) -> [Str] {
  words = unicode.words(line)
  words[..(words.find_where(word => word.starts_with("#")) else words.size)]
}

// The lines that aren't blank or only a comment.
spec fn server_lines(lines: [Str]) -> [Str] { lines.filter(line => words_of(line).size > 0) }

// The line reads NAME proposes BASELINE [knows NAME...], with just these words.
spec fn says(line: Str, name: Text, proposal: Baseline, contacts: [Text]) -> Bool {
  words = words_of(line)
  words.size >= 3
    and words[0] == name
    and words[1] == "proposes"
    and words[2] == proposal
    and if words.size == 3 {
      contacts.size == 0
    } else {
      words[3] == "knows"
        and contacts.size > 0
        and words.size == 4 + contacts.size
        and every at, contact in contacts { words[4 + at] == contact }
    }
}

pub fn Roster.parse(text: Str) -> Roster {
  spec written = server_lines(text.trim_prefix("\u{feff}").lines())

  // Each line gives one server, with the name, the proposal and all the contacts written there.
  claim if succeeds {
    result.listings.size == written.size and every id, listing in result.listings {
      says(
        written[id],
        listing.name,
        listing.proposal,
        listing.contacts.map(contact => result.listings[contact].name),
      )
    }
  }

  // A server is taken to know nobody only if its line ends at its proposal.
  claim if succeeds {
    every id, listing in result.listings {
      if listing.contacts.is_empty() { words_of(written[id]).size == 3 }
    }
  }

  var entries = List<Entry>(), ids = Map<Text, Id>()
  lines = text.trim_prefix("\u{feff}").lines()
  for index, line in lines {
    invariant every name, id in ids { id < entries.size and entries[id].name == name }
    invariant every id, entry in entries { ids.get(entry.name) == id }
    invariant entries.size == server_lines(lines[..index]).size
    invariant every id, entry in entries {
      says(server_lines(lines[..index])[id], entry.name, entry.proposal, entry.contacts)
    }

    entry = parse_line(line, index + 1) else continue
    if ids.has(entry.name) { fail Mistake.listed_twice(entry.line, entry.name) }
    ids[entry.name] = entries.size
    entries.push(entry)
  }

  if entries.is_empty() { fail Mistake.no_servers }
  check_spellings(entries, entry => entry.name)
  check_spellings(entries, entry => entry.proposal)
  Roster { listings: entries.map(entry => entry.resolve(ids)) }
}

// Returns none if the line is blank, or only a comment.
fn parse_line(text: Str, line: Int) -> Entry? {
  claim if succeeds { (result is none) == (words_of(text).size == 0) }
  claim if succeeds and result is some(entry) {
    says(text, entry.name, entry.proposal, entry.contacts)
  }

  // An editor may show this as two lines, and a comment on the first would hide the second.
  if unicode.trim(text).chars.any(is_line_break) { fail Mistake.odd_line_break(line) }
  words = read_words(text, line)
  match words {
    [] => none
    [name, "proposes", proposal] => Entry { line, name, proposal, contacts: [] }
    [name, "proposes", proposal, "knows", _, ..] => Entry {
      line,
      name,
      proposal,
      contacts: words[4..],
    }
    else => fail Mistake.malformed(line)
  }
}

fn is_line_break(char: Char) -> Bool {
  char is '\n' | '\r' | '\u{b}' | '\u{c}' | '\u{85}' | '\u{2028}' | '\u{2029}'
}

fn read_words(text: Str, line: Int) -> List<Text> {
  claim if succeeds {
    result.size == words_of(text).size and every at, word in result { word == words_of(text)[at] }
  }

  var words = List<Text>()
  for word in unicode.words(text) {
    if word.starts_with("#") { break }
    if word.chars.any(char => char.is_unsafe_to_print()) { fail Mistake.unprintable(line) }
    words.push(word)
  }

  words
}

// Refuses two words that a reader would take for one, since they'd be counted as two.
fn check_spellings(entries: [Entry], word_of: fn(Entry) -> Text) {
  claim if succeeds {
    every one in entries {
      every other in entries { not is_respelling(word_of(one), word_of(other)) }
    }
  }

  var first_uses = Map<Text, Size>()
  for at, entry in entries {
    invariant every i in 0..at {
      first_uses.get(appearance(word_of(entries[i]))) is some(use)
        and word_of(entries[use]) == word_of(entries[i])
    }

    invariant every i in 0..at {
      first_uses.get(appearance(unicode.fold_simple(word_of(entries[i])))) is some(use)
        and word_of(entries[use]) == word_of(entries[i])
    }

    word = word_of(entry)

    // These differ only if an accent follows a Greek iota subscript, whose capital is a letter.
    as_typed = first_uses.get_or_insert(appearance(word), at)
    as_folded = first_uses.get_or_insert(appearance(unicode.fold_simple(word)), at)
    for use in [as_typed, as_folded] {
      first = entries[use]
      if word_of(first) != word { fail Mistake.look_alike(entry.line, word, first.line) }
    }

    prove word_of(entries[as_typed]) == word
    prove word_of(entries[as_folded]) == word
    prove every i in 0..at {
      if appearance(word_of(entries[i])) == appearance(word) { word_of(entries[i]) == word }
    }
  }
}

// The word without its invisible characters, in one case, and with each accent written in one way.
fn appearance(word: Str) -> Text {
  var visible = ""
  for char in word.chars {
    if not unicode.is_default_ignorable(char) { visible.push_char(char) }
  }

  // Accents are split off first, since a letter such as ǰ has no capital of its own.
  unicode.fold_simple(unicode.nfd(visible))
}

fn Entry.resolve(self, ids: Map<Text, Id>) -> Listing {
  claim if succeeds {
    result.name == @name
      and result.proposal == @proposal
      and result.contacts.size == @contacts.size
      and every at, contact in result.contacts { ids.get(@contacts[at]) == contact }
  }

  contacts = @contacts.map(name => ids.get(name) else fail Mistake.unknown_contact(@line, name))
  Listing { name: @name, proposal: @proposal, contacts }
}

pub fn Roster.name(self, id: Id) -> Str { @listings[id].name }

// The name of each of these servers, with commas between them.
pub spec fn Roster.name_list(self, ids: [Id]) -> [u8] {
  ids.map(id => if id < @listings.size { @listings[id].name } else { "" }).join(", ")
}

pub fn Roster.names(self, ids: [Id]) -> Text {
  claim result.bytes == @name_list(ids)

  ids.map(id => @name(id)).join(", ")
}
