// The command's options, report, trace and exit codes, on a simulated machine. Its runs that are
// about reading, spelling, fallbacks or --without are with the other tests of those.
import server/scenarios { CommandResult, run_command, start_command, write_file }
import ./command { bad_input, modders, pair, steady, with_tool }
import ./model

const trio = "a proposes x knows b\nb proposes y knows a\nc proposes z knows b\n"

// What a steady run prints for it.
const trio_report = """
  a is in the core
    found b
    chose x at 6 ms, on 2 of 2 votes in the runoff

  b is in the core
    found a
    chose x at 6 ms, on 2 of 2 votes in the runoff

  c is outside the core: it reaches a, which can't reach it
    found a, b
    chose x at 8 ms, as told by b

  Messages: 29 sent, 0 lost to a server that was down
  Core: a, b
  Proposals in the core: x (1), y (1)
  Choice: x

  """

test "reports everyone's discoveries and the choice" with scenarios {
  with_tool(() => {
    expect run_command(steady, input: trio) == CommandResult { stdout: trio_report }
    expect run_command("", input: "a proposes x").stdout.starts_with(
      "a is in the core\n  found no other server\n  chose x at 0 ms, on 1 of 1 votes in the first round\n"
    )
  })
}

test "a server's restarts are reported, and its decision dates from before them" with scenarios {
  with_tool(() => {
    expect run_command("--restarts 5", input: "a proposes x").stdout
      .contains("  chose x at 0 ms, on 1 of 1 votes in the first round\n  restarted 5 times\n")
  })
}

test "a trace comes before the report, and doesn't change the run" with scenarios {
  with_tool(() => {
    traced = run_command("{steady} --trace", input: trio).stdout
    expect traced.starts_with("     1 ms  a -> b: who do you know?\n")
    expect traced.contains("     2 ms  b -> a: I know a\n")
    expect traced.contains("     3 ms  a -> b: what's your vote in the first round?\n")
    expect traced.contains("     6 ms  b -> a: I vote for x in the runoff\n")
    expect traced.contains("     7 ms  c -> b: what was chosen?\n")
    expect traced.contains("     8 ms  b -> c: x was chosen\n")
    expect traced.ends_with("\n\n{trio_report}")

    restarted =
      run_command("--restarts 20 --trace", input: "a proposes x\nb proposes x knows a").stdout
    for words in ["a goes down\n", "a comes back\n", "I know nobody\n", " (lost)\n"] {
      expect restarted.contains(words)
    }
  })
}

test "the trace shows a restart, and the messages that it loses" with scenarios {
  input = "a proposes x\nb proposes y knows a\n"
  stdout = """
         1 ms  b -> a: who do you know?
         4 ms  a -> b: I know nobody
         6 ms  a goes down
         6 ms  b -> a: what was chosen? (lost)
        10 ms  b -> a: what was chosen? (lost)
        14 ms  a comes back
        15 ms  b -> a: what was chosen?
        17 ms  a -> b: x was chosen

    a is in the core
      found no other server
      chose x at 0 ms, on 1 of 1 votes in the first round
      restarted 1 time

    b is outside the core: it reaches a, which can't reach it
      found a
      chose x at 17 ms, as told by a

    Messages: 6 sent, 2 lost to a server that was down
    Core: a
    Proposals in the core: x (1)
    Choice: x

    """
  with_tool(() => {
    expect run_command("--seed 4 --restarts 1 --max-delay 3 --trace", input: input)
      == CommandResult { stdout }
  })
}

test "the core's majority wins, though most servers want something else" with scenarios {
  with_tool(() => {
    write_file("modders", modders)
    expect run_command("modders").stdout.ends_with(
      "Proposals in the core: forge-47 (3), fabric-15 (1), quilt-23 (1)\nChoice: forge-47\n"
    )
  })
}

test "the README's example gives this whole report with the default options" with scenarios {
  stdout = """
    alder is in the core
      found birch, cedar, dogwood, elm
      chose forge-47 at 1330 ms, on 3 of 5 votes in the first round
      restarted 1 time

    birch is in the core
      found alder, cedar, dogwood, elm
      chose forge-47 at 1278 ms, on 3 of 5 votes in the first round

    cedar is in the core
      found alder, birch, dogwood, elm
      chose forge-47 at 1305 ms, on 3 of 5 votes in the first round

    dogwood is in the core
      found alder, birch, cedar, elm
      chose forge-47 at 1363 ms, on 3 of 5 votes in the first round

    elm is in the core
      found alder, birch, cedar, dogwood
      chose forge-47 at 1166 ms, on 3 of 5 votes in the first round
      restarted 1 time

    fern is outside the core: it reaches alder, which can't reach it
      found alder, birch, cedar, dogwood, elm, gorse
      chose forge-47 at 1518 ms, as told by gorse

    gorse is outside the core: it reaches alder, which can't reach it
      found alder, birch, cedar, dogwood, elm, fern
      chose forge-47 at 1326 ms, as told by elm
      restarted 1 time

    heather is outside the core: it reaches alder, which can't reach it
      found alder, birch, cedar, dogwood, elm, fern, gorse
      chose forge-47 at 1767 ms, as told by fern

    Messages: 219 sent, 20 lost to a server that was down
    Core: alder, birch, cedar, dogwood, elm
    Proposals in the core: forge-47 (3), fabric-15 (1), quilt-23 (1)
    Choice: forge-47

    """
  with_tool(() => {
    write_file("modders", modders)
    expect run_command("modders") == CommandResult { stdout }
  })
}

test "the README's example gives a majority's size and the core's" with scenarios {
  with_tool(() => {
    write_file("modders", modders)
    expect run_command("modders").stdout.lines()[..4] == [
      "alder is in the core",
      "  found birch, cedar, dogwood, elm",
      "  chose forge-47 at 1330 ms, on 3 of 5 votes in the first round",
      "  restarted 1 time",
    ]
  })
}

test "it reports the run that its options ask for" (seed: u64, max_delay: Delay, restarts: u8)
    with scenarios {
  community = Community.of(Roster.parse(trio))
  outcome = simulation.run(community, Conditions { seed, max_delay, restarts }, (_, _) => {})
  with_tool(() => {
    expect run_command("--seed {seed} --max-delay {max_delay} --restarts {restarts}", input: trio)
      == CommandResult { stdout: report.outcome_text(community, outcome, []) }
  })
}

test "a file and standard input give the same run, and another seed gives another" with scenarios {
  with_tool(() => {
    expect run_command("pair").exit_code == 0
    expect run_command("", input: pair) == run_command("pair")
    expect run_command("pair --seed 2").stdout != run_command("pair").stdout
  })
}

test "separate cores exit with 1, and each is named" with scenarios {
  with_tool(() => {
    bridged = pair + "bridge proposes x knows a c\nc proposes x knows d\nd proposes x knows c"
    expect run_command("", input: bridged) == CommandResult {
      exit_code: 1,
      stderr: "strangers: the contact lists produce 2 separate cores: \{a, b} and \{c, d}\n",
    }
  })
}

test "a third core and a fourth are named too" with scenarios {
  with_tool(() => {
    expect run_command("", input: pair + "c proposes x\nd proposes x\ne proposes x").stderr
      == "strangers: the contact lists produce 4 separate cores: \{a, b} and \{c} and \{d} and \{e}\n"
  })
}

test "the cores are named in the order of their first members" with scenarios {
  input = """
    bridge proposes x knows d a e
    a proposes x knows c
    b proposes y knows d
    c proposes x knows a
    d proposes y knows b
    e proposes z
    """
  with_tool(() => {
    expect run_command("", input: input) == CommandResult {
      exit_code: 1,
      stderr: "strangers: the contact lists produce 3 separate cores: \{a, c} and \{b, d} and \{e}\n",
    }
  })
}

test "it rejects just what the model does, and names the same cores" (sketches: model.Sketches)
    with scenarios {
  listings = model.listings_of(sketches)
  cores = model.cores(listings).map(core => model.names(listings, core, ", "))
  with_tool(() => {
    ran = run_command("", input: model.text_of(listings))
    if cores is [core] {
      expect ran.exit_code == 0 and ran.stderr == ""
      expect ran.stdout.contains("\nCore: {core}\n")
      expect ran.stdout.ends_with("\nChoice: {model.winner(listings)}\n")
    } else {
      named = cores.join("} and \{")
      expect ran == CommandResult {
        exit_code: 1,
        stderr: "strangers: the contact lists produce {cores.size} separate cores: \{{named}}\n",
      }
    }
  })
}

test "a roster that can't be read exits with 2" with scenarios {
  with_tool(() => {
    write_file("binary", [u8(0xff)])
    expect run_command("binary") == bad_input("the roster isn't UTF-8")
    expect run_command("missing") == bad_input("\"missing\": no such file or folder")
    expect run_command("", input: "a proposes x knows b")
      == bad_input("line 1: the contact b has no line of its own")
  })
}

test "an option that's out of range exits with 2" with scenarios {
  with_tool(() => {
    expect run_command("pair --max-delay 0")
      == bad_input("--max-delay must be 1 to 86400000 (see --help)")
    expect run_command("pair --restarts -1").exit_code == 2
  })
}

test "a reader that goes away ends the tool with 141" with scenarios {
  with_tool(() => {
    process = start_command("pair")
    process.close_output()
    expect process.wait_for_exit(1m) == 141
  })
}
