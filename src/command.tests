// Helpers for the tests that run the real main on a simulated machine.
import server/scenarios { CommandResult, run_command }
import ./main

pub const pair = "a proposes x knows b\nb proposes x knows a\n"
pub const modders: [u8] = embed "../examples/modders.txt"

// The machine starts with one file, which is called pair.
pub fn with_tool(scene: fn()) {
  scenarios.run(main.main, autostart: false, files: [("pair", pair)], scene)
}

// Every message takes 1 ms and no server restarts, so the times can be followed by hand.
pub const steady = "--restarts 0 --max-delay 1"

// Runs the tool once on this roster, with the `steady` options and any others.
pub fn steady_run(input: Str, options: Str = "") -> CommandResult {
  var ran = CommandResult {}
  with_tool(() => ran = run_command("{options} {steady}", input: input))
  ran
}

pub fn bad_input(message: Str) -> CommandResult {
  CommandResult { exit_code: 2, stderr: "strangers: {message}\n" }
}
