// The input: a line for each server, with the baseline that it proposes and the servers it knows.
//
//     alder proposes forge-47 knows birch cedar

// A server's address, which is its position in the roster.
pub type Id = Size

pub type Baseline = Text

// All that one server knows when it starts.
pub data Listing { name: Text, proposal: Baseline, contacts: List<Id> }

pub type Roster { pub readonly listings: List<Listing> }
  claim @listings.size > 0

  // Every contact is a server.
  claim every listing in @listings {
    every contact in listing.contacts { contact < @listings.size }
  }

pub type Mistake =
  | no_servers
  | unprintable(line: Int)
  | malformed(line: Int)
  | listed_twice(line: Int, name: Text)
  | unknown_contact(line: Int, name: Text)

pub fn Mistake.message(self) -> Text {
  match self {
    :no_servers => "the roster lists no servers"
    :unprintable(line) => "line {line}: there's a character that can't be printed"
    :malformed(line) => "line {line}: expected NAME proposes BASELINE [knows NAME...]"
    :listed_twice(line, name) => "line {line}: {name} is already listed"
    :unknown_contact(line, name) => "line {line}: the contact {name} has no line of its own"
  }
}

// A line whose contacts are still names, since they may be listed further down.
data Entry { line: Int, name: Text, proposal: Baseline, contacts: List<Text> }

pub fn Roster.parse(text: Str) -> Roster {
  var entries = List<Entry>(), ids = Map<Text, Id>()
  for index, line in text.trim_prefix("\u{feff}").lines() {
    invariant every _, id in ids { id < entries.size }

    entry = parse_line(line, index + 1) else continue
    if ids.has(entry.name) { fail Mistake.listed_twice(entry.line, entry.name) }
    ids[entry.name] = entries.size
    entries.push(entry)
  }

  if entries.is_empty() { fail Mistake.no_servers }
  Roster { listings: entries.map(entry => entry.resolve(ids)) }
}

// Returns none if the line is blank, or only a comment.
fn parse_line(text: Str, line: Int) -> Entry? {
  var words = List<Text>()
  for word in text.words() {
    if word.starts_with("#") { break }
    if word.chars.any(char => char.is_unsafe_to_print()) { fail Mistake.unprintable(line) }
    words.push(word)
  }

  match words {
    [] => none
    [name, "proposes", proposal] => Entry { line, name, proposal, contacts: [] }
    [name, "proposes", proposal, "knows", ..] => Entry {
      line,
      name,
      proposal,
      contacts: words[4..],
    }
    else => fail Mistake.malformed(line)
  }
}

fn Entry.resolve(self, ids: Map<Text, Id>) -> Listing {
  claim if succeeds {
    every contact in result.contacts {
      any _, id in ids { id == contact }
    }
  }

  contacts = @contacts.map(name => ids.get(name) else fail Mistake.unknown_contact(@line, name))
  Listing { name: @name, proposal: @proposal, contacts }
}

pub fn Roster.name(self, id: Id) -> Str { @listings[id].name }

pub fn Roster.names(self, ids: [Id]) -> Text { ids.map(id => @name(id)).join(", ") }
