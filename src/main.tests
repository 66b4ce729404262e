// These tests run the real main on a simulated machine.
import server/scenarios { CommandResult, run_command, start_command, write_file }

const pair = "a proposes x knows b\nb proposes x knows a\n"

fn with_tool(scene: fn()) {
  scenarios.run(main, autostart: false, files: [("pair", pair)], scene)
}

test "the roster comes from a file or from standard input" with scenarios {
  with_tool(() => {
    expect run_command("pair") == CommandResult { stdout: "Core: a, b\n" }
    expect run_command("", input: pair) == run_command("pair")
  })
}

test "separate cores exit with 1, and each is named" with scenarios {
  with_tool(() => {
    bridged = pair + "bridge proposes x knows a c\nc proposes x knows d\nd proposes x knows c"
    expect run_command("", input: bridged) == CommandResult {
      exit_code: 1,
      stderr: "strangers: the contact lists produce 2 separate cores: \{a, b} and \{c, d}\n",
    }
  })
}

fn bad_input(message: Str) -> CommandResult {
  CommandResult { exit_code: 2, stderr: "strangers: {message}\n" }
}

test "a roster that can't be read exits with 2" with scenarios {
  with_tool(() => {
    write_file("binary", [u8(0xff)])
    expect run_command("binary") == bad_input("the roster isn't UTF-8")
    expect run_command("missing") == bad_input("\"missing\": no such file or folder")
    expect run_command("", input: "a proposes x knows b")
      == bad_input("line 1: the contact b has no line of its own")
  })
}

test "a reader that goes away ends the tool with 141" with scenarios {
  with_tool(() => {
    process = start_command("pair")
    process.close_output()
    expect process.wait_for_exit(1m) == 141
  })
}
