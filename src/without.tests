import server/scenarios { CommandResult, run_command, write_file }
import ./command { bad_input, modders, pair, steady, steady_run, with_tool }
import ./mistake { respelled }
import ./model

test "leaving servers out gives the roster that never mentioned them" (
  sketches: model.Sketches,
  picks: model.Picks,
) {
  listings = model.listings_of(sketches)
  names = model.picked_names(listings, picks)
  roster = model.roster_of(listings)
  remaining = model.never_mentioning(listings, names)
  if remaining.is_empty() {
    expect roster.without(names) fails :nobody_left
  } else if model.first_stranded(listings, names) is some(name) {
    expect roster.without(names) fails Refusal.no_contacts_left(name)
  } else {
    expect roster.without(names).listings == remaining
  }
}

test "the contacts that remain keep their order and their repeats" {
  roster =
    Roster.parse("a proposes w\nb proposes x or y knows d a c a d\nc proposes y\nd proposes z")
  expect roster.without(["a"]).listings
    == Roster.parse("b proposes x or y knows d c d\nc proposes y\nd proposes z").listings
}

fn refusal(names: List<Text>) -> Text {
  roster = Roster.parse("a proposes x knows b é\nb proposes x knows a\né proposes x knows a b")
  _ = roster.without(names) catch refused { return refused.message() }
  "accepted"
}

test refusal {
  []                   => "accepted"
  ["é", "é", "é"]      => "accepted"
  ["A"]                => "--without: A has no line of its own"
  ["e\u{301}"]         => "--without: e\u{301} has no line of its own"
  ["x"]                => "--without: x has no line of its own"
  ["b", "z", "y"]      => "--without: z has no line of its own"
  ["a", "b", "é", "z"] => "--without: z has no line of its own"
  ["é", "b"]           => "--without leaves a with no contacts"
  ["a"]                => "--without leaves b with no contacts"
  ["a", "z"]           => "--without: z has no line of its own"
  ["é", "a", "b", "a"] => "--without leaves no servers"
}

test "a server may know nobody, or only itself, but may not lose all the others that it knew" {
  roster = Roster.parse("a proposes x\nb proposes x knows a b\nc proposes x knows a a")
  expect roster.without(["a"]) fails :no_contacts_left("b")
  expect roster.without(["a", "b"]) fails :no_contacts_left("c")
  expect roster.without(["a", "c"]) fails :no_contacts_left("b")
  expect roster.without(["b", "c"]).listings == Roster.parse("a proposes x").listings
  expect Roster.parse("a proposes x knows b\nb proposes x knows b b").without(["a"]).listings
    == Roster.parse("b proposes x knows b b").listings
}

test "a run without some servers is that of a roster that never mentioned them" (
  sketches: model.Sketches,
  ring: model.Pick,
  picks: model.Picks,
  seed: u64,
) with scenarios {
  listings = model.listings_with_one_core(sketches, ring)
  names = model.picked_names(listings, picks)
  remaining = model.never_mentioning(listings, names)
  left_out = listings.map(listing => listing.name).filter(name => names.has(name))
  options = "--trace --max-delay 20 --seed {seed}"
  without = names.map(name => " --without {name}").join("")
  with_tool(() => {
    ran = run_command("{options}{without}", input: model.text_of(listings))
    if remaining.is_empty() {
      expect ran == bad_input("--without leaves no servers")
    } else if model.first_stranded(listings, names) is some(name) {
      expect ran == bad_input("--without leaves {name} with no contacts")
    } else {
      edited = run_command(options, input: model.text_of(remaining))
      line = if names.is_empty() { "" } else { "Left out: {left_out.join(", ")}\n" }
      stdout = edited.stdout.replace("\nCore: ", "\n{line}Core: ")
      expect ran == CommandResult { ..edited, stdout }
      for name in names { expect not ran.stdout.replace(line, "").contains(name) }
    }
  })
}

test "a server that's left out has no vote" with scenarios {
  input = """
    alder proposes forge-47 knows birch cedar
    birch proposes forge-47 knows cedar
    cedar proposes quilt-23 knows birch dogwood
    dogwood proposes quilt-23 knows alder
    """
  stdout = """
    alder is in the core
      found cedar, dogwood
      chose quilt-23 at 6 ms, on 2 of 3 votes in the first round

    cedar is in the core
      found alder, dogwood
      chose quilt-23 at 6 ms, on 2 of 3 votes in the first round

    dogwood is in the core
      found alder, cedar
      chose quilt-23 at 6 ms, on 2 of 3 votes in the first round

    Messages: 42 sent, 0 lost to a server that was down
    Left out: birch
    Core: alder, cedar, dogwood
    Proposals in the core: quilt-23 (2), forge-47 (1)
    Choice: quilt-23

    """
  with_tool(() => {
    write_file("roster.txt", input)
    expect run_command("roster.txt --without birch {steady}") == CommandResult { stdout }
  })
}

test "leaving out the whole core lets another be found" with scenarios {
  input = """
    alder proposes quilt-23 knows birch oak
    birch proposes quilt-23 knows cedar
    cedar proposes forge-47 knows oak alder oak
    oak proposes forge-36
    fern proposes forge-36 knows oak cedar
    """
  stdout = """
    alder is in the core
      found birch, cedar
      chose quilt-23 at 6 ms, on 2 of 3 votes in the first round

    birch is in the core
      found alder, cedar
      chose quilt-23 at 6 ms, on 2 of 3 votes in the first round

    cedar is in the core
      found alder, birch
      chose quilt-23 at 6 ms, on 2 of 3 votes in the first round

    fern is outside the core: it reaches alder, which can't reach it
      found alder, birch, cedar
      chose quilt-23 at 8 ms, as told by cedar

    Messages: 54 sent, 0 lost to a server that was down
    Left out: oak
    Core: alder, birch, cedar
    Proposals in the core: quilt-23 (2), forge-47 (1)
    Choice: quilt-23

    """
  expect steady_run(input, "--without oak") == CommandResult { stdout }
}

test "leaving a server out can join two cores, or split one" with scenarios {
  joined = pair + "c proposes y\nd proposes y knows c a"
  split = "a proposes x knows b hub\nb proposes x knows a\nhub proposes x knows a c\n"
    + "c proposes y knows d hub\nd proposes y knows c"
  with_tool(() => {
    expect run_command("", input: joined).exit_code == 1
    expect run_command("--without c", input: joined).stdout.contains("\nCore: a, b\n")
    expect run_command("", input: split).exit_code == 0
    expect run_command("--without hub", input: split) == CommandResult {
      exit_code: 1,
      stderr: "strangers: the contact lists produce 2 separate cores: \{a, b} and \{c, d}\n",
    }
  })
}

test "the report names those left out once each, in the roster's order, and ignores their fallbacks"
    with scenarios {
  input = """
    alder proposes forge-47 knows birch cedar
    birch proposes forge-47 or quilt-23 knows alder
    cedar proposes fabric-15 knows alder
    fern proposes neo-21 or forge-47 knows cedar
    gorse proposes forge-47 knows fern alder
    """
  stdout = """
    alder is in the core
      found cedar
      chose fabric-15 at 6 ms, on 2 of 2 votes in the runoff

    cedar is in the core
      found alder
      chose fabric-15 at 6 ms, on 2 of 2 votes in the runoff

    gorse is outside the core: it reaches alder, which can't reach it
      found alder, cedar
      chose fabric-15 at 8 ms, as told by alder

    Messages: 29 sent, 0 lost to a server that was down
    Left out: birch, fern
    Core: alder, cedar
    Proposals in the core: fabric-15 (1), forge-47 (1)
    Choice: fabric-15

    """
  expect steady_run(input, "--without fern --without birch --without fern")
    == CommandResult { stdout }
}

test "a server that's left out is never restarted, nor listed as unable to run the choice"
    with scenarios {
  input = """
    alder proposes forge-47 or neo-21 knows birch cedar
    birch proposes forge-47 or paper-1 knows cedar
    cedar proposes quilt-23 or neo-21 knows dogwood
    dogwood proposes fabric-15 or quilt-23 knows elm
    elm proposes forge-47 or quilt-23 knows alder birch
    fern proposes neo-21 knows birch elm
    """
  stdout = """
    alder is in the core
      found cedar, dogwood, elm
      chose quilt-23 at 2447 ms, on 3 of 4 votes in the runoff

    cedar is in the core
      found alder, dogwood, elm
      chose quilt-23 at 2474 ms, on 3 of 4 votes in the runoff

    dogwood is in the core
      found alder, cedar, elm
      chose quilt-23 at 2434 ms, on 3 of 4 votes in the runoff
      restarted 3 times

    elm is in the core
      found alder, cedar, dogwood
      chose quilt-23 at 2429 ms, on 3 of 4 votes in the runoff
      restarted 2 times

    fern is outside the core: it reaches alder, which can't reach it
      found alder, cedar, dogwood, elm
      chose quilt-23 at 2632 ms, as told by elm
      restarted 1 time

    Messages: 221 sent, 23 lost to a server that was down
    Left out: birch
    Core: alder, cedar, dogwood, elm
    Proposals in the core: forge-47 (2), fabric-15 (1), quilt-23 (1)
    Can run in the core: quilt-23 (3), forge-47 (2), neo-21 (2, not proposed), fabric-15 (1)
    Can't run the choice: alder, fern
    Choice: quilt-23

    """
  with_tool(() => {
    expect run_command("--without birch --seed 7 --restarts 6", input: input)
      == CommandResult { stdout }
  })
}

test "the trace never mentions a server that's left out" with scenarios {
  input = """
    alder proposes forge-47 knows birch cedar
    birch proposes quilt-23 knows alder
    cedar proposes forge-47 knows birch alder
    """
  stdout = """
         1 ms  alder -> cedar: who do you know?
         1 ms  cedar -> alder: who do you know?
         2 ms  cedar -> alder: I know alder
         2 ms  alder -> cedar: I know cedar
         3 ms  alder -> cedar: what's your vote in the first round?
         3 ms  cedar -> alder: what's your vote in the first round?
         4 ms  alder -> cedar: what's your vote in the first round?
         4 ms  cedar -> alder: what's your vote in the first round?
         4 ms  cedar -> alder: I vote for forge-47 in the first round
         4 ms  alder -> cedar: I vote for forge-47 in the first round
         5 ms  cedar -> alder: I vote for forge-47 in the first round
         5 ms  alder -> cedar: I vote for forge-47 in the first round

    alder is in the core
      found cedar
      chose forge-47 at 4 ms, on 2 of 2 votes in the first round

    cedar is in the core
      found alder
      chose forge-47 at 4 ms, on 2 of 2 votes in the first round

    Messages: 12 sent, 0 lost to a server that was down
    Left out: birch
    Core: alder, cedar
    Proposals in the core: forge-47 (2)
    Choice: forge-47

    """
  expect steady_run(input, "--without birch --trace") == CommandResult { stdout }
}

test "the README's examples of --without are as it shows" with scenarios {
  ending = """
    Left out: dogwood, heather
    Core: alder, birch, cedar
    Proposals in the core: forge-47 (2), fabric-15 (1)
    Choice: forge-47

    """
  with_tool(() => {
    write_file("modders", modders)
    expect run_command("modders --without heather --without dogwood").stdout.ends_with(ending)
    expect run_command("modders --without birch")
      == bad_input("--without leaves alder with no contacts")
  })
}

test "--without takes the next argument as one name" with scenarios {
  input = pair + "-north proposes y knows a"
  with_tool(() => {
    expect run_command("--without -north", input: input).stdout.contains("\nLeft out: -north\n")
    expect run_command("--without a,b", input: input)
      == bad_input("--without: a,b has no line of its own")
  })
}

test "a name that has no line is refused, and so is leaving out every server" with scenarios {
  input = """
    alder proposes forge-47 knows birch cedar
    birch proposes quilt-23 knows alder
    cedar proposes forge-47 knows alder
    """
  with_tool(() => {
    expect run_command("--without birch --without Cedar --without oak", input: input)
      == bad_input("--without: Cedar has no line of its own")
    expect run_command("--without cedar --without alder --without birch", input: input)
      == bad_input("--without leaves no servers")
  })
}

test "a mistake is reported first, even on the line of a server that's left out" with scenarios {
  input = """
    # our servers
    alder proposes forge-47 knows birch cedar
    birch proposes Forge-47 knows alder
    cedar proposes forge-47 knows alder
    """
  with_tool(() => {
    expect run_command("--without oak --without birch", input: input)
      == bad_input(respelled(3, "Forge-47", 2))
    expect run_command("--without b", input: "a proposes x\nb proposes x knows c")
      == bad_input("line 2: the contact c has no line of its own")
  })
}

test "leaving out a server's only contact can't make it the whole core" with scenarios {
  input = "a proposes x knows d\nb proposes y knows c\nc proposes y knows a b\nd proposes y knows b"
  with_tool(() => {
    expect run_command("--without d", input: input)
      == bad_input("--without leaves a with no contacts")
    expect run_command("--without d --without a", input: input).stdout
      .ends_with("Left out: a, d\nCore: b, c\nProposals in the core: y (2)\nChoice: y\n")
  })
}

test "a server that lists itself can't be left to choose for everyone" with scenarios {
  input = """
    a proposes x knows b
    b proposes x knows c
    c proposes x knows a d
    d proposes y knows d e
    e proposes x knows a
    """
  with_tool(() => {
    expect run_command("--without e", input: input)
      == bad_input("--without leaves d with no contacts")
  })
}

test "a server whose line names only itself is still a core by itself" with scenarios {
  input = "a proposes x knows a a\nb proposes y knows b z a\nz proposes y knows b\n"
  stdout = """
    a is in the core
      found no other server
      chose x at 0 ms, on 1 of 1 votes in the first round

    b is outside the core: it reaches a, which can't reach it
      found a
      chose x at 4 ms, as told by a

    Messages: 8 sent, 0 lost to a server that was down
    Left out: z
    Core: a
    Proposals in the core: x (1)
    Choice: x

    """
  expect steady_run(input, "--without z") == CommandResult { stdout }
}
