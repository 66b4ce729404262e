// How fallbacks change the choice, the trace and the report, in runs of the whole command.
import server/scenarios { CommandResult, run_command, write_file }
import ./command { steady, steady_run, with_tool }

const fallbacks: [u8] = embed "../examples/fallbacks.txt"

test "the runoff goes to the proposal that the most members can run" with scenarios {
  stdout = """
    alder is in the core
      found birch, cedar, dogwood, elm
      chose quilt-23 at 12 ms, on 3 of 5 votes in the runoff

    birch is in the core
      found alder, cedar, dogwood, elm
      chose quilt-23 at 12 ms, on 3 of 5 votes in the runoff

    cedar is in the core
      found alder, birch, dogwood, elm
      chose quilt-23 at 12 ms, on 3 of 5 votes in the runoff

    dogwood is in the core
      found alder, birch, cedar, elm
      chose quilt-23 at 12 ms, on 3 of 5 votes in the runoff

    elm is in the core
      found alder, birch, cedar, dogwood
      chose quilt-23 at 12 ms, on 3 of 5 votes in the runoff

    fern is outside the core: it reaches alder, which can't reach it
      found alder, birch, cedar, dogwood, elm
      chose quilt-23 at 14 ms, as told by elm

    Messages: 239 sent, 0 lost to a server that was down
    Core: alder, birch, cedar, dogwood, elm
    Proposals in the core: forge-47 (2), fabric-15 (1), paper-1 (1), quilt-23 (1)
    Can run in the core: neo-21 (5, not proposed), quilt-23 (4), forge-47 (2), fabric-15 (1), paper-1 (1)
    Can't run the choice: alder, fern
    Choice: quilt-23

    """
  with_tool(() => {
    write_file("fallbacks", fallbacks)
    expect run_command("fallbacks {steady}") == CommandResult { stdout }
  })
}

test "a majority wins, though more can run another proposal" with scenarios {
  input = """
    a proposes x or y knows b
    b proposes x or y knows c
    c proposes y knows a
    """
  stdout = """
    a is in the core
      found b, c
      chose x at 6 ms, on 2 of 3 votes in the first round

    b is in the core
      found a, c
      chose x at 6 ms, on 2 of 3 votes in the first round

    c is in the core
      found a, b
      chose x at 6 ms, on 2 of 3 votes in the first round

    Messages: 42 sent, 0 lost to a server that was down
    Core: a, b, c
    Proposals in the core: x (2), y (1)
    Can run in the core: y (3), x (2)
    Can't run the choice: c
    Choice: x

    """
  expect steady_run(input) == CommandResult { stdout }
}

test "a repeated fallback counts once, and a tie goes to the one that more proposed"
    with scenarios {
  input = """
    a proposes z knows b
    b proposes z or m knows c
    c proposes m or m or m knows d
    d proposes k or m or z or k knows e
    e proposes j knows a
    """
  stdout = """
    a is in the core
      found b, c, d, e
      chose z at 12 ms, on 3 of 5 votes in the runoff

    b is in the core
      found a, c, d, e
      chose z at 12 ms, on 3 of 5 votes in the runoff

    c is in the core
      found a, b, d, e
      chose z at 12 ms, on 3 of 5 votes in the runoff

    d is in the core
      found a, b, c, e
      chose z at 12 ms, on 3 of 5 votes in the runoff

    e is in the core
      found a, b, c, d
      chose z at 12 ms, on 3 of 5 votes in the runoff

    Messages: 220 sent, 0 lost to a server that was down
    Core: a, b, c, d, e
    Proposals in the core: z (2), j (1), k (1), m (1)
    Can run in the core: z (3), m (3), j (1), k (1)
    Can't run the choice: c, e
    Choice: z

    """
  expect steady_run(input) == CommandResult { stdout }
}

test "fallbacks outside the core have no say, but are reported" with scenarios {
  input = """
    a proposes y knows b
    b proposes x knows a
    c proposes y or x knows a
    d proposes w or y knows c
    """
  stdout = """
    a is in the core
      found b
      chose x at 6 ms, on 2 of 2 votes in the runoff

    b is in the core
      found a
      chose x at 6 ms, on 2 of 2 votes in the runoff

    c is outside the core: it reaches a, which can't reach it
      found a, b
      chose x at 8 ms, as told by a

    d is outside the core: it reaches a, which can't reach it
      found a, b, c
      chose x at 11 ms, as told by c

    Messages: 42 sent, 0 lost to a server that was down
    Core: a, b
    Proposals in the core: x (1), y (1)
    Can run in the core: x (1), y (1)
    Can't run the choice: a, d
    Choice: x

    """
  expect steady_run(input) == CommandResult { stdout }
}

test "the trace shows fallbacks in the first round only" with scenarios {
  input = """
    a proposes y or w or or knows b
    b proposes x or y knows a
    """
  stdout = """
         1 ms  a -> b: who do you know?
         1 ms  b -> a: who do you know?
         2 ms  b -> a: I know a
         2 ms  a -> b: I know b
         3 ms  a -> b: what's your vote in the first round?
         3 ms  b -> a: what's your vote in the first round?
         4 ms  a -> b: what's your vote in the first round?
         4 ms  b -> a: what's your vote in the first round?
         4 ms  b -> a: I vote for x in the first round, and can also run y
         4 ms  a -> b: I vote for y in the first round, and can also run w, or
         5 ms  b -> a: I vote for x in the first round, and can also run y
         5 ms  a -> b: I vote for y in the first round, and can also run w, or
         5 ms  a -> b: what's your vote in the runoff?
         5 ms  b -> a: what's your vote in the runoff?
         6 ms  b -> a: I vote for y in the runoff
         6 ms  a -> b: I vote for y in the runoff
         7 ms  a -> b: what's your vote in the runoff?
         7 ms  b -> a: what's your vote in the runoff?
         8 ms  b -> a: I vote for y in the runoff
         8 ms  a -> b: I vote for y in the runoff

    a is in the core
      found b
      chose y at 6 ms, on 2 of 2 votes in the runoff

    b is in the core
      found a
      chose y at 6 ms, on 2 of 2 votes in the runoff

    Messages: 20 sent, 0 lost to a server that was down
    Core: a, b
    Proposals in the core: x (1), y (1)
    Can run in the core: y (2), x (1), or (1, not proposed), w (1, not proposed)
    Can't run the choice: no server
    Choice: y

    """
  expect steady_run(input, "--trace") == CommandResult { stdout }
}
