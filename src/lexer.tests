import sim
import server/scenarios { CommandResult, run_command }
import ./command { bad_input, steady_run, with_tool }
import ./mistake { complaint, unprintable }
import ./model
import ./offer { Offer }
import ./roster { Listing, Roster }

// What Unicode counts as a line break, apart from LF and CR LF.
const odd_breaks: List<Text> = ["\r", "\u{b}", "\u{c}", "\u{85}", "\u{2028}", "\u{2029}"]

test "however its lines end, a roster is read whole or refused" (sketches: model.Sketches) {
  listings = model.listings_of(sketches)
  odd_break = sim.one_of(odd_breaks)
  endings: List<Text> = ["\n", "\r\n", odd_break]
  var text = ""
  for line in model.text_of(listings).lines() {
    comment = sim.one_of(["", " #", " # a note", "\n# a note"])
    text.add("{line}{comment}{sim.one_of(endings)}")
  }

  roster = Roster.parse(text) catch _ {
    expect text.replace("\r\n", "\n").contains(odd_break)
    return
  }

  expect roster.listings == listings
}

test "a comment can't hide a server behind a lone CR" {
  expect complaint("a proposes x # alone\rb proposes y\r")
    == "line 1: there's a line break that isn't LF or CR LF"
}

test "a lone CR is refused within a line, but not at its end" with scenarios {
  input = "a proposes x\r\r\nb proposes y knows a # note\rc proposes y knows a\n"
  with_tool(() => {
    expect run_command("", input: input)
      == bad_input("line 2: there's a line break that isn't LF or CR LF")
  })
}

// The rest of Unicode's white space.
const spaces = " \t\u{a0}\u{1680}\u{2000}\u{2001}\u{2002}\u{2003}\u{2004}\u{2005}\u{2006}\u{2007}"
  + "\u{2008}\u{2009}\u{200a}\u{202f}\u{205f}\u{3000}"

fn draw_gap(at_least: Int) -> Text {
  List.filled_by(at_least + Sim.below(3), _ => "{sim.one_of(spaces.char_list())}").join("")
}

test "however its words are spaced, a roster reads the same" (sketches: model.Sketches) {
  listings = model.listings_of(sketches)
  var text = ""
  for line in model.text_of(listings).lines() {
    text.add(draw_gap(0))
    for word in line.words() { text.add("{word}{draw_gap(1)}") }
    text.add(sim.one_of(["\n", "# a note\n"]))
  }

  expect Roster.parse(text + draw_gap(0)).listings == listings
}

test "a no-break space separates words as a space does" {
  roster = Roster.parse("a proposes x\u{a0}knows\u{a0}b\nb proposes y\u{a0}")
  expect roster.listings == [
    Listing { name: "a", offer: Offer { proposal: "x" }, contacts: [1] },
    Listing { name: "b", offer: Offer { proposal: "y" }, contacts: [] },
  ]
}

test "comments, blank lines, tabs, CR LF and a byte-order mark are skipped" {
  roster = Roster.parse("\u{feff}# servers\r\n\r\n\té  proposes\tc#-9 # nobody yet\r\n")
  expect roster.listings == [Listing { name: "é", offer: Offer { proposal: "c#-9" }, contacts: [] }]
}

test "comments, odd spaces and CR LF change nothing in a run" with scenarios {
  input = "# versions\r\n\r\na\tproposes 1.9\u{a0}knows b # first\r\n  b proposes 1.10 knows a"
  stdout = """
    a is in the core
      found b
      chose 1.10 at 6 ms, on 2 of 2 votes in the runoff

    b is in the core
      found a
      chose 1.10 at 6 ms, on 2 of 2 votes in the runoff

    Messages: 20 sent, 0 lost to a server that was down
    Core: a, b
    Proposals in the core: 1.10 (1), 1.9 (1)
    Choice: 1.10

    """
  expect steady_run(input) == CommandResult { stdout }
}

// These show as nothing, or as a gap, though Unicode calls them neither ignorable nor spaces.
const blanks = "\u{2800}\u{fff9}\u{fffa}\u{fffb}\u{fffc}\u{1d159}"

const direction_marks = "\u{61c}\u{200e}\u{200f}\u{202a}\u{202b}\u{202c}\u{202d}\u{202e}"
  + "\u{2066}\u{2067}\u{2068}\u{2069}"

const full_line = "ab proposes xy or yz knows ab"

test "a blank or a direction mark is refused anywhere in a line, but not in its comment" {
  char = each((blanks + direction_marks).char_list())
  at = each(0..=full_line.size)
  marked = "{full_line[..at]}{char}{full_line[at..]}"
  expect complaint("c proposes xy\n{marked}") == unprintable(2)
  expect complaint("c proposes xy #{marked}\n# {marked}") == "accepted"
}

// What Unicode calls default ignorable.
const ignorables = all_chars_where(unicode.is_default_ignorable)

fn all_chars_where(is_wanted: fn(Char) -> Bool) -> List<Char> {
  var chars = List<Char>()
  for code in 0..=0x10ffff {
    if Char.of(u32(code)) is some(char) and is_wanted(char) { chars.push(char) }
  }

  chars
}

test "no character that shows as nothing makes another name or baseline" {
  for char in ignorables + blanks.char_list() {
    expect complaint("a proposes x\na{char} proposes x") != "accepted"
    expect complaint("a proposes x\nb proposes x{char}") != "accepted"
    expect complaint("a proposes x\nb proposes y or {char}x") != "accepted"
  }
}

test "the characters beside the blanks can be printed" {
  char = each("\u{27ff}\u{2801}\u{fff8}\u{fffd}\u{1d158}\u{1d15a}".char_list())
  expect complaint("a{char} proposes x{char}") == "accepted"
}

test "a blank character can't split a majority" with scenarios {
  input = "a proposes forge knows b\nb proposes forge\u{2800} knows c\nc proposes fabric knows a\n"
  with_tool(() => {
    expect run_command("", input: input) == bad_input(unprintable(2))
  })
}

test "byte-order marks at the start of any line change nothing" (sketches: model.Sketches) {
  listings = model.listings_of(sketches)
  var text = ""
  for line in model.text_of(listings).lines() {
    for part in [sim.one_of(["", "\r", "\u{c}", "#gone proposes x", " # a note"]), line] {
      text.add("{"\u{feff}".repeat(Sim.below(4))}{part}\n")
    }
  }

  expect Roster.parse(text + "\u{feff}".repeat(Sim.below(4))).listings == listings
}

test "joining two files doesn't bring back a server that was commented out" with scenarios {
  input = each(
    "a proposes x knows c\n\u{feff}#b proposes y\nc proposes x\n",
    "\u{feff}a proposes x knows c\n\u{feff}#b proposes y\n\u{feff}\n\u{feff}c proposes x\n",
  )
  stdout = """
    a is outside the core: it reaches c, which can't reach it
      found c
      chose x at 4 ms, as told by c

    c is in the core
      found no other server
      chose x at 0 ms, on 1 of 1 votes in the first round

    Messages: 6 sent, 0 lost to a server that was down
    Core: c
    Proposals in the core: x (1)
    Choice: x

    """
  expect steady_run(input) == CommandResult { stdout }
}

test "any other invisible characters before a # are refused, outside a comment" {
  for char in ignorables + blanks.char_list() {
    for hidden in ["{char}", "{char}\u{200b}", "\u{feff}\u{200b}{char}"] {
      expect complaint("a proposes x\n{hidden}#b proposes y")
        == if hidden == "\u{feff}" { "accepted" } else { unprintable(2) }
      expect complaint("a proposes x # {hidden}#b") == "accepted"
    }
  }
}

test "a word in any place is refused if it shows as the start of a comment" {
  at = each(0..=full_line.words().count())
  var words = full_line.words().map(word => "{word}")
  words.insert(at, each("\u{feff}#", "\u{200b}#b", "\u{ad}\u{fe0f}#b"))
  expect complaint(" {words.join(" ")}") == unprintable(1)
}

test "a # after something visible is part of its word" {
  roster = Roster.parse("\u{200b}c#a proposes c\u{200b}#")
  expect roster.listings
    == [Listing { name: "\u{200b}c#a", offer: Offer { proposal: "c\u{200b}#" }, contacts: [] }]
}

test "a zero-width space can't bring back a server that was commented out" with scenarios {
  input = "a proposes x knows c\n\u{200b}#b proposes y knows a\nc proposes x\n"
  with_tool(() => {
    expect run_command("", input: input) == bad_input(unprintable(2))
  })
}
