import sim
import ./mistake { complaint, malformed, respelled, unprintable }
import ./model

test "a roster reads back as it was written" (sketches: model.Sketches) {
  listings = model.listings_of(sketches)
  expect Roster.parse(model.text_of(listings)).listings == listings
}

// What Unicode counts as a line break, apart from LF and CR LF.
const odd_breaks: List<Text> = ["\r", "\u{b}", "\u{c}", "\u{85}", "\u{2028}", "\u{2029}"]

test "however its lines end, a roster is read whole or refused" (sketches: model.Sketches) {
  listings = model.listings_of(sketches)
  odd_break = sim.one_of(odd_breaks)
  endings: List<Text> = ["\n", "\r\n", odd_break]
  var text = ""
  for line in model.text_of(listings).lines() {
    comment = sim.one_of(["", " #", " # a note", "\n# a note"])
    text.add("{line}{comment}{sim.one_of(endings)}")
  }

  roster = Roster.parse(text) catch _ {
    expect text.replace("\r\n", "\n").contains(odd_break)
    return
  }

  expect roster.listings == listings
}

// The rest of Unicode's white space.
const spaces = " \t\u{a0}\u{1680}\u{2000}\u{2001}\u{2002}\u{2003}\u{2004}\u{2005}\u{2006}\u{2007}"
  + "\u{2008}\u{2009}\u{200a}\u{202f}\u{205f}\u{3000}"

fn draw_gap(at_least: Int) -> Text {
  List.filled_by(at_least + Sim.below(3), _ => "{sim.one_of(spaces.char_list())}").join("")
}

test "however its words are spaced, a roster reads the same" (sketches: model.Sketches) {
  listings = model.listings_of(sketches)
  var text = ""
  for line in model.text_of(listings).lines() {
    text.add(draw_gap(0))
    for word in line.words() { text.add("{word}{draw_gap(1)}") }
    text.add(sim.one_of(["\n", "# a note\n"]))
  }

  expect Roster.parse(text + draw_gap(0)).listings == listings
}

// These show as nothing, or as a gap, though Unicode calls them neither ignorable nor spaces.
const blanks = "\u{2800}\u{fff9}\u{fffa}\u{fffb}\u{fffc}\u{1d159}"

const direction_marks = "\u{61c}\u{200e}\u{200f}\u{202a}\u{202b}\u{202c}\u{202d}\u{202e}"
  + "\u{2066}\u{2067}\u{2068}\u{2069}"

const full_line = "ab proposes xy or yz knows ab"

test "a blank or a direction mark is refused anywhere in a line, but not in its comment" {
  char = each((blanks + direction_marks).char_list())
  at = each(0..=full_line.size)
  marked = "{full_line[..at]}{char}{full_line[at..]}"
  expect complaint("c proposes xy\n{marked}") == unprintable(2)
  expect complaint("c proposes xy #{marked}\n# {marked}") == "accepted"
}

// What Unicode calls default ignorable.
const ignorables = all_chars_where(unicode.is_default_ignorable)

fn all_chars_where(is_wanted: fn(Char) -> Bool) -> List<Char> {
  var chars = List<Char>()
  for code in 0..=0x10ffff {
    if Char.of(u32(code)) is some(char) and is_wanted(char) { chars.push(char) }
  }

  chars
}

test "no character that shows as nothing makes another name or baseline" {
  for char in ignorables + blanks.char_list() {
    expect complaint("a proposes x\na{char} proposes x") != "accepted"
    expect complaint("a proposes x\nb proposes x{char}") != "accepted"
    expect complaint("a proposes x\nb proposes y or {char}x") != "accepted"
  }
}

test "the characters beside the blanks can be printed" {
  char = each("\u{27ff}\u{2801}\u{fff8}\u{fffd}\u{1d158}\u{1d15a}".char_list())
  expect complaint("a{char} proposes x{char}") == "accepted"
}

test "byte-order marks at the start of any line change nothing" (sketches: model.Sketches) {
  listings = model.listings_of(sketches)
  var text = ""
  for line in model.text_of(listings).lines() {
    for part in [sim.one_of(["", "\r", "\u{c}", "#gone proposes x", " # a note"]), line] {
      text.add("{"\u{feff}".repeat(Sim.below(4))}{part}\n")
    }
  }

  expect Roster.parse(text + "\u{feff}".repeat(Sim.below(4))).listings == listings
}

test "any other invisible characters before a # are refused, outside a comment" {
  for char in ignorables + blanks.char_list() {
    for hidden in ["{char}", "{char}\u{200b}", "\u{feff}\u{200b}{char}"] {
      expect complaint("a proposes x\n{hidden}#b proposes y")
        == if hidden == "\u{feff}" { "accepted" } else { unprintable(2) }
      expect complaint("a proposes x # {hidden}#b") == "accepted"
    }
  }
}

test "a word in any place is refused if it shows as the start of a comment" {
  at = each(0..=full_line.words().count())
  var words = full_line.words().map(word => "{word}")
  words.insert(at, each("\u{feff}#", "\u{200b}#b", "\u{ad}\u{fe0f}#b"))
  expect complaint(" {words.join(" ")}") == unprintable(1)
}

test "a # after something visible is part of its word" {
  roster = Roster.parse("\u{200b}c#a proposes c\u{200b}#")
  expect roster.listings == [Listing { name: "\u{200b}c#a", proposal: "c\u{200b}#", contacts: [] }]
}

test "a contact may be listed before or after the server that knows it" {
  roster = Roster.parse("a proposes x knows c b\nb proposes y knows a\nc proposes x")
  expect roster.listings == [
    Listing { name: "a", proposal: "x", contacts: [2, 1] },
    Listing { name: "b", proposal: "y", contacts: [0] },
    Listing { name: "c", proposal: "x", contacts: [] },
  ]
}

test "a contact list may be left out, but not left empty" {
  (name, proposal) = (each("a", "knows"), each("x", "knows"))
  (has_list, count) = each((false, 0), (true, 0), (true, 1), (true, 2))
  list = if has_list { " knows" + " {name}".repeat(count) } else { "" }
  ending = each("", " ", "\u{a0}", "\r\n", " #", " #a", "\t# knows a")
  text = "{name} proposes {proposal}{list}{ending}"
  if has_list and count == 0 {
    expect Roster.parse(text) fails :malformed(1)
  } else {
    expect Roster.parse(text).listings
      == [Listing { name, proposal, contacts: List.filled(count, Id(0)) }]
  }
}

test "every contact is kept, in order, however many there are" {
  ids = List.filled_by(300, id => Id(id))
  contacts = ids.reversed().map(id => "s{id}").join(" ")
  others = ids[1..].map(id => "s{id} proposes x\n").join("")
  roster = Roster.parse("s0 proposes x knows {contacts}\n{others}")
  expect roster.listings[0].contacts == ids.reversed()
}

test "comments, blank lines, tabs, CR LF and a byte-order mark are skipped" {
  roster = Roster.parse("\u{feff}# servers\r\n\r\n\té  proposes\tc#-9 # nobody yet\r\n")
  expect roster.listings == [Listing { name: "é", proposal: "c#-9", contacts: [] }]
}

test "a server may be named after a keyword" {
  roster = Roster.parse("knows proposes proposes knows knows")
  expect roster.listings == [Listing { name: "knows", proposal: "proposes", contacts: [0] }]
}

test "fallbacks are kept as written, and may be called or" {
  roster =
    Roster.parse("or proposes or or or or y or y knows or\nb proposes knows or proposes # or z")
  expect roster.listings == [
    Listing { name: "or", proposal: "or", fallbacks: ["or", "y", "y"], contacts: [0] },
    Listing { name: "b", proposal: "knows", fallbacks: ["proposes"], contacts: [] },
  ]
}

test "each fallback needs its own or, and can't be knows" {
  rest = each(
    "or",
    "or #y",
    "or y or",
    "or y z",
    "OR y",
    "or knows",
    "or knows a",
    "or knows knows a",
    "or y or knows a",
    "or y knows",
    "or y z knows a",
  )
  expect complaint("a proposes x {rest}") == malformed(1)
}

test "after knows, or is a contact" {
  expect complaint("a proposes x knows a or y") == "line 1: the contact or has no line of its own"
}

test "the first name or baseline with a comma is named, if the line is well formed" {
  expect complaint("a, proposes x, or y,") == "line 1: a, has a comma in it"
  expect complaint("a proposes x,y or z,") == "line 1: x,y has a comma in it"
  expect complaint("a proposes x or y or , or z, knows a") == "line 1: , has a comma in it"
  expect complaint("a proposes x or y,") == "line 1: y, has a comma in it"
  expect complaint("a proposes x or y, z") == malformed(1)
  expect complaint("a, proposes x knows") == malformed(1)
  expect complaint("a proposes x knows a, a") == "line 1: the contact a, has no line of its own"
  expect complaint("a proposes x # or y, or z") == "accepted"
}

test "a line with a comma is reported in its turn, as any bad line is" {
  expect complaint("a proposes x knows z\nA proposes X\na proposes y,\nb")
    == "line 3: y, has a comma in it"
  expect complaint("a proposes x\na proposes x\nb proposes y,") == "line 2: a is already listed"
}

test complaint {
  ""                            => "the roster lists no servers"
  "# nobody\n"                  => "the roster lists no servers"
  "\na proposes"                => malformed(2)
  "a proposes forge 47"         => malformed(1)
  "a knows b"                   => malformed(1)
  "a proposes x\na proposes y"  => "line 2: a is already listed"
  "a proposes x knows A"        => "line 1: the contact A has no line of its own"
  "a proposes \u{1b}[2J"        => unprintable(1)
  "\u{7}a proposes x"           => unprintable(1)
  "\na proposes x knows \u{7}"  => unprintable(2)
  "#\n\na proposes x knows a b" => "line 3: the contact b has no line of its own"
  "a proposes x\r\r\n\u{c}\n"   => "accepted"
  "a proposes x likes a"        => malformed(1)
}

test "a bad line is reported first, then a name's spelling, a baseline's and a missing contact" {
  start = "a proposes x knows z\nb proposes X\n"
  expect complaint(start + "A proposes x\nb proposes x") == "line 4: b is already listed"
  expect complaint(start + "A proposes x") == respelled(3, "A", 1)
  expect complaint(start) == respelled(2, "X", 1)
}

test "a comment can't hide a server behind a lone CR" {
  expect complaint("a proposes x # alone\rb proposes y\r")
    == "line 1: there's a line break that isn't LF or CR LF"
}

test "a no-break space separates words as a space does" {
  roster = Roster.parse("a proposes x\u{a0}knows\u{a0}b\nb proposes y\u{a0}")
  expect roster.listings == [
    Listing { name: "a", proposal: "x", contacts: [1] },
    Listing { name: "b", proposal: "y", contacts: [] },
  ]
}

test "leaving servers out gives the roster that never mentioned them" (
  sketches: model.Sketches,
  picks: model.Picks,
) {
  listings = model.listings_of(sketches)
  names = model.picked_names(listings, picks)
  roster = model.roster_of(listings)
  remaining = model.never_mentioning(listings, names)
  if remaining.is_empty() {
    expect roster.without(names) fails :nobody_left
  } else if model.first_stranded(listings, names) is some(name) {
    expect roster.without(names) fails Refusal.no_contacts_left(name)
  } else {
    expect roster.without(names).listings == remaining
  }
}

test "the contacts that remain keep their order and their repeats" {
  roster =
    Roster.parse("a proposes w\nb proposes x or y knows d a c a d\nc proposes y\nd proposes z")
  expect roster.without(["a"]).listings
    == Roster.parse("b proposes x or y knows d c d\nc proposes y\nd proposes z").listings
}

fn refusal(names: List<Text>) -> Text {
  roster = Roster.parse("a proposes x knows b é\nb proposes x knows a\né proposes x knows a b")
  _ = roster.without(names) catch refused { return refused.message() }
  "accepted"
}

test refusal {
  []                   => "accepted"
  ["é", "é", "é"]      => "accepted"
  ["A"]                => "--without: A has no line of its own"
  ["e\u{301}"]         => "--without: e\u{301} has no line of its own"
  ["x"]                => "--without: x has no line of its own"
  ["b", "z", "y"]      => "--without: z has no line of its own"
  ["a", "b", "é", "z"] => "--without: z has no line of its own"
  ["é", "b"]           => "--without leaves a with no contacts"
  ["a"]                => "--without leaves b with no contacts"
  ["a", "z"]           => "--without: z has no line of its own"
  ["é", "a", "b", "a"] => "--without leaves no servers"
}

test "a server may know nobody, or only itself, but may not lose all the others that it knew" {
  roster = Roster.parse("a proposes x\nb proposes x knows a b\nc proposes x knows a a")
  expect roster.without(["a"]) fails :no_contacts_left("b")
  expect roster.without(["a", "b"]) fails :no_contacts_left("c")
  expect roster.without(["a", "c"]) fails :no_contacts_left("b")
  expect roster.without(["b", "c"]).listings == Roster.parse("a proposes x").listings
  expect Roster.parse("a proposes x knows b\nb proposes x knows b b").without(["a"]).listings
    == Roster.parse("b proposes x knows b b").listings
}
