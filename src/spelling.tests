import server/scenarios { CommandResult, run_command }
import ./command { bad_input, steady_run, with_tool }
import ./mistake { complaint, respelled }

// Whether these are refused as two baselines. They have to fare the same as two names.
fn is_refused(first: Str, second: Str) -> Bool {
  answer = complaint("a proposes {first}\nb proposes {second}")
  expect complaint("{first} proposes x\n{second} proposes x") == answer
  if answer == "accepted" { return false }
  expect answer == respelled(2, second, 1)
  true
}

test is_refused {
  "forge", "fORGe"            => true
  "café", "C\u{ad}AFE\u{301}" => true
  "οδός", "ΟΔΌΣ"              => true
  "straße", "STRAẞE"          => true
  "straße", "strasse"         => false
  "straße", "STRASSE"         => false
  "\u{fb01}x", "fix"          => false
  "Café", "Cafe"              => false
  "İ", "i"                    => false
  "ı", "I"                    => false
  "forge", "f\u{43e}rge"      => false  // That's a Cyrillic o.
  "İzmir", "izmir"            => false
  "IŞIK", "ışık"              => false
  "forge", "forge\u{ff0c}"    => false  // That's a full-width comma.
  "a-b", "a_b"                => false
  "a-b", "a\u{ad}b"           => false  // A soft hyphen is invisible, and no dash.
  "a-b", "a\u{2043}b"         => false  // Nor is a hyphen bullet.
  "ᾳ", "ΑΙ"                   => true
  "ᾳ", "αι"                   => true
  "ᾴ", "άι"                   => true
  "α\u{345}\u{301}", "ᾴ"      => true  // Each of these two needs its own key in check_spellings.
  "α\u{345}\u{301}", "αί"     => true
  "ᾴ", "αί"                   => false
  "άι", "αί"                  => false
}

const invisibles: List<Text> = [
  "",
  "\u{ad}",
  "\u{200b}",
  "\u{200d}",
  "\u{2060}",
  "\u{fe0f}",
  "\u{feff}",
]

// Each letter in either case, and with its accent typed in either way.
const letters: List<List<Text>> = [["e", "E"], ["é", "e\u{301}", "É", "E\u{301}"]]

// Those forms of a letter, with or without an invisible character.
fn spellings(forms: [Text]) -> List<Text> {
  var ways = List<Text>()
  for form in forms {
    chars = form.chars.map(char => "{char}")
    for at in 0..=chars.size {
      for invisible in invisibles {
        ways.push_unique("{chars[..at].join("")}{invisible}{chars[at..].join("")}")
      }
    }
  }

  ways
}

test "two names or baselines are refused just if they differ, but look the same" {
  (one, other) = (each(letters), each(letters))
  (first, second) = (each(spellings(one)), each(spellings(other)))
  is_name = each(false, true)
  text = if is_name {
    // They're indented, since a byte-order mark at the start of a line is no part of the name.
    "b proposes y\n {first} proposes x\n {second} proposes x"
  } else {
    "b proposes y\na proposes {first}\nc proposes {second}"
  }

  if one == other and first != second {
    expect complaint(text) == respelled(3, second, 2)
  } else if is_name and first == second {
    expect complaint(text) == "line 3: {second} is already listed"
  } else {
    expect complaint(text) == "accepted"
  }
}

fn typings(word: Str) -> List<Text> { [word, unicode.nfc(word), unicode.nfd(word)] }

test "every character matches its other cases, however its accents were typed" {
  accent = each("", "\u{301}", "\u{307}", "\u{30c}")
  for pair in unicode.case_pairs().chunks(2) {
    words = pair.map(code => "{Char.of(u32(code)) else panic("not a character")}{accent}")
    for first in Set.of(typings(words[0])) {
      for second in Set.of(typings(words[1])) {
        // Normalizing moves an accent from an iota subscript to the letter before it.
        has_moved = first.starts_with(accent) != second.starts_with(accent)
        if first != second { expect is_refused(first, second) == not has_moved }
      }
    }
  }
}

// The minus sign, and all of Unicode 17's dash punctuation.
const dashes = "\u{2212}-\u{58a}\u{5be}\u{1400}\u{1806}\u{2010}\u{2011}\u{2012}\u{2013}\u{2014}"
  + "\u{2015}\u{2e17}\u{2e1a}\u{2e3a}\u{2e3b}\u{2e40}\u{2e5d}\u{301c}\u{3030}\u{30a0}\u{fe31}"
  + "\u{fe32}\u{fe58}\u{fe63}\u{ff0d}\u{10d6e}\u{10ead}"

test "every dash matches every other, one for one, whatever else is spelled another way" {
  (one, other) = (each(dashes.char_list()), each(dashes.char_list()))
  start = each("é", "É", "e\u{301}", "é\u{200b}", "\u{ad}E\u{301}\u{2060}")
  (first, second) = ("é{one}4{other}7", "{start}{other}4{one}7")
  if first != second { expect is_refused(first, second) }
  expect not is_refused("é{one}7", "{start}{other}{other}7")
  expect not is_refused("é{one}7", "{start}7")
}

test "proposals and fallbacks are spelled one way between them, in reading order" {
  expect complaint("a proposes x or X") == respelled(1, "X", 1)
  expect complaint("a proposes x or é or e\u{301}") == respelled(1, "e\u{301}", 1)
  expect complaint("a proposes x\nb proposes y or z or X") == respelled(2, "X", 1)
  expect complaint("a proposes x or y\nb proposes z or Y\nc proposes X") == respelled(2, "Y", 1)
  expect complaint("a proposes x or y\nb proposes Y or X") == respelled(2, "Y", 1)
  expect complaint("a proposes x or A") == "accepted"
}

test "a zero-width space can't split a majority" {
  expect complaint("a proposes y knows b\nb proposes y\u{200b} knows c\nc proposes x knows a")
    == respelled(2, "y\u{200b}", 1)
}

test "a capital letter can't split a majority" with scenarios {
  five = """
    a proposes forge-47 knows b
    b proposes Forge-47 knows c
    c proposes forge-47 knows d
    d proposes fabric-15 knows e
    e proposes fabric-15 knows a
    """
  with_tool(() => {
    expect run_command("", input: five) == bad_input(respelled(2, "Forge-47", 1))
  })
}

test "a capital letter can't give a server two votes" with scenarios {
  twice = """
    alder proposes x knows Alder birch
    birch proposes w knows alder
    Alder proposes x knows alder
    """
  with_tool(() => {
    expect run_command("", input: twice) == bad_input(respelled(3, "Alder", 1))
  })
}

test "a second spelling is refused outside the core too, and in a contact" with scenarios {
  outside = "a proposes café\n# b is outside the core\nb proposes CAFE\u{301} knows a\n"
  with_tool(() => {
    expect run_command("", input: outside) == bad_input(respelled(3, "CAFE\u{301}", 1))
    expect run_command("", input: "alder proposes x knows Birch\nbirch proposes x knows alder\n")
      == bad_input("line 1: the contact Birch has no line of its own")
  })
}

test "a word processor's hyphen can't split a majority" with scenarios {
  dash = each("\u{2011}", "\u{2013}")
  input = """
    a proposes forge-47 knows b
    b proposes forge{dash}47 knows c
    c proposes fabric knows a
    """
  with_tool(() => {
    expect run_command("", input: input) == bad_input(respelled(2, "forge{dash}47", 1))
  })
}

test "a name is spelled one way, in its dashes and its case together" with scenarios {
  input = """
    old\u{2013}oak proposes x knows b
    b proposes x knows old\u{2013}oak
    Old\u{2212}Oak proposes y knows b
    """
  with_tool(() => {
    expect run_command("", input: input) == bad_input(respelled(3, "Old\u{2212}Oak", 1))
  })
}

test "an iota subscript matches its letter, even with an accent after it" with scenarios {
  (subscript, letter) = ("α\u{345}\u{301}", "αι\u{301}")
  with_tool(() => {
    expect run_command("", input: "a proposes {subscript} knows b\nb proposes {letter} knows a\n")
      == bad_input(respelled(2, letter, 1))
  })
}

test "a word that's always spelled the same keeps its dash" with scenarios {
  input = """
    a proposes forge\u{2013}47 knows b # pasted\u{2800}from \u{200b}#chat
    b proposes forge\u{2013}47 knows c
    c proposes forge47 knows a
    """
  stdout = """
    a is in the core
      found b, c
      chose forge\u{2013}47 at 6 ms, on 2 of 3 votes in the first round

    b is in the core
      found a, c
      chose forge\u{2013}47 at 6 ms, on 2 of 3 votes in the first round

    c is in the core
      found a, b
      chose forge\u{2013}47 at 6 ms, on 2 of 3 votes in the first round

    Messages: 42 sent, 0 lost to a server that was down
    Core: a, b, c
    Proposals in the core: forge\u{2013}47 (2), forge47 (1)
    Choice: forge\u{2013}47

    """
  expect steady_run(input) == CommandResult { stdout }
}

test "a word keeps its capitals, and a name isn't compared with a baseline" with scenarios {
  stdout = """
    Forge is in the core
      found no other server
      chose forge at 0 ms, on 1 of 1 votes in the first round

    Messages: 0 sent, 0 lost to a server that was down
    Core: Forge
    Proposals in the core: forge (1)
    Choice: forge

    """
  expect steady_run("Forge proposes forge knows Forge #b\n") == CommandResult { stdout }
}

test "an accent makes another baseline, and a contact may be called knows" with scenarios {
  input = "a proposes Café knows knows\nknows proposes Cafe\n"
  stdout = """
    a is outside the core: it reaches knows, which can't reach it
      found knows
      chose Cafe at 4 ms, as told by knows

    knows is in the core
      found no other server
      chose Cafe at 0 ms, on 1 of 1 votes in the first round

    Messages: 6 sent, 0 lost to a server that was down
    Core: knows
    Proposals in the core: Cafe (1)
    Choice: Cafe

    """
  expect steady_run(input) == CommandResult { stdout }
}
