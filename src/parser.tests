import server/scenarios { run_command }
import ./command { bad_input, with_tool }
import ./mistake { complaint, malformed, respelled, unprintable }
import ./model

test "a roster reads back as it was written" (sketches: model.Sketches) {
  listings = model.listings_of(sketches)
  expect Roster.parse(model.text_of(listings)).listings == listings
}

test "a server may be named after a keyword" {
  roster = Roster.parse("knows proposes proposes knows knows")
  expect roster.listings
    == [Listing { name: "knows", offer: Offer { proposal: "proposes" }, contacts: [0] }]
}

test "a contact may be listed before or after the server that knows it" {
  roster = Roster.parse("a proposes x knows c b\nb proposes y knows a\nc proposes x")
  expect roster.listings == [
    Listing { name: "a", offer: Offer { proposal: "x" }, contacts: [2, 1] },
    Listing { name: "b", offer: Offer { proposal: "y" }, contacts: [0] },
    Listing { name: "c", offer: Offer { proposal: "x" }, contacts: [] },
  ]
}

test "every contact is kept, in order, however many there are" {
  ids = List.filled_by(300, id => Id(id))
  contacts = ids.reversed().map(id => "s{id}").join(" ")
  others = ids[1..].map(id => "s{id} proposes x\n").join("")
  roster = Roster.parse("s0 proposes x knows {contacts}\n{others}")
  expect roster.listings[0].contacts == ids.reversed()
}

test "a contact list may be left out, but not left empty" {
  (name, proposal) = (each("a", "knows"), each("x", "knows"))
  (has_list, count) = each((false, 0), (true, 0), (true, 1), (true, 2))
  list = if has_list { " knows" + " {name}".repeat(count) } else { "" }
  ending = each("", " ", "\u{a0}", "\r\n", " #", " #a", "\t# knows a")
  text = "{name} proposes {proposal}{list}{ending}"
  if has_list and count == 0 {
    expect Roster.parse(text) fails :malformed(1)
  } else {
    expect Roster.parse(text).listings
      == [Listing { name, offer: Offer { proposal }, contacts: List.filled(count, Id(0)) }]
  }
}

test "an unfinished contact list can't make one server the whole core" with scenarios {
  unfinished = each("a proposes x knows #b\n", "a proposes x knows\n")
  others = "b proposes y knows c\nc proposes y knows a\n"
  with_tool(() => {
    expect run_command("", input: "{unfinished}{others}") == bad_input(malformed(1))
    expect run_command("", input: "{others}{unfinished}") == bad_input(malformed(3))
  })
}

test "a line that has lost its whole contact list knows nobody, and can become the core"
    with scenarios {
  last = each("c proposes y", "c proposes y #knows a")
  with_tool(() => {
    expect run_command("", input: "a proposes x knows b\nb proposes x knows c\n{last}").stdout
      .ends_with("Core: c\nProposals in the core: y (1)\nChoice: y\n")
  })
}

test "fallbacks are kept as written, and may be called or" {
  roster =
    Roster.parse("or proposes or or or or y or y knows or\nb proposes knows or proposes # or z")
  expect roster.listings == [
    Listing {
      name: "or",
      offer: Offer { proposal: "or", fallbacks: ["or", "y", "y"] },
      contacts: [0],
    },
    Listing {
      name: "b",
      offer: Offer { proposal: "knows", fallbacks: ["proposes"] },
      contacts: [],
    },
  ]
}

test "each fallback needs its own or, and can't be knows" {
  rest = each(
    "or",
    "or #y",
    "or y or",
    "or y z",
    "OR y",
    "or knows",
    "or knows a",
    "or knows knows a",
    "or y or knows a",
    "or y knows",
    "or y z knows a",
  )
  expect complaint("a proposes x {rest}") == malformed(1)
}

test "after knows, or is a contact" {
  expect complaint("a proposes x knows a or y") == "line 1: the contact or has no line of its own"
}

test "a fallback that's missing or has a second spelling exits with 2" with scenarios {
  with_tool(() => {
    expect run_command("", input: "a proposes x or y knows b\nb proposes y or knows a\n")
      == bad_input(malformed(2))
    expect run_command("", input: "a proposes x or Quilt-23 knows b\nb proposes quilt-23 knows a\n")
      == bad_input(respelled(2, "quilt-23", 1))
  })
}

test "the first name or baseline with a comma is named, if the line is well formed" {
  expect complaint("a, proposes x, or y,") == "line 1: a, has a comma in it"
  expect complaint("a proposes x,y or z,") == "line 1: x,y has a comma in it"
  expect complaint("a proposes x or y or , or z, knows a") == "line 1: , has a comma in it"
  expect complaint("a proposes x or y,") == "line 1: y, has a comma in it"
  expect complaint("a proposes x or y, z") == malformed(1)
  expect complaint("a, proposes x knows") == malformed(1)
  expect complaint("a proposes x knows a, a") == "line 1: the contact a, has no line of its own"
  expect complaint("a proposes x # or y, or z") == "accepted"
}

test "a stray comma can't make another baseline" with scenarios {
  input = "a proposes quilt-23 knows b\nb proposes x or quilt-23, or y knows a\n"
  with_tool(() => {
    expect run_command("", input: input) == bad_input("line 2: quilt-23, has a comma in it")
  })
}

test complaint {
  ""                            => "the roster lists no servers"
  "# nobody\n"                  => "the roster lists no servers"
  "\na proposes"                => malformed(2)
  "a proposes forge 47"         => malformed(1)
  "a knows b"                   => malformed(1)
  "a proposes x\na proposes y"  => "line 2: a is already listed"
  "a proposes x knows A"        => "line 1: the contact A has no line of its own"
  "a proposes \u{1b}[2J"        => unprintable(1)
  "\u{7}a proposes x"           => unprintable(1)
  "\na proposes x knows \u{7}"  => unprintable(2)
  "#\n\na proposes x knows a b" => "line 3: the contact b has no line of its own"
  "a proposes x\r\r\n\u{c}\n"   => "accepted"
  "a proposes x likes a"        => malformed(1)
}

test "a bad line is reported first, then a name's spelling, a baseline's and a missing contact" {
  start = "a proposes x knows z\nb proposes X\n"
  expect complaint(start + "A proposes x\nb proposes x") == "line 4: b is already listed"
  expect complaint(start + "A proposes x") == respelled(3, "A", 1)
  expect complaint(start) == respelled(2, "X", 1)
}

test "a line with a comma is reported in its turn, as any bad line is" {
  expect complaint("a proposes x knows z\nA proposes X\na proposes y,\nb")
    == "line 3: y, has a comma in it"
  expect complaint("a proposes x\na proposes x\nb proposes y,") == "line 2: a is already listed"
}

test "a roster with several mistakes gets one complaint" with scenarios {
  input = "a proposes x knows z\nA proposes X\na proposes y\nb proposes y,\n"
  with_tool(() => {
    expect run_command("", input: input) == bad_input("line 3: a is already listed")
  })
}
