// strangers [OPTIONS] [FILE]
//
// Reads a roster of servers from the file, or from standard input, simulates their search for a
// baseline, and reports what each one found and chose.
import cli
import io
import system
import ./community { Community, SeparateCores }
import ./network { Delay }
import ./report
import ./roster { Roster }
import ./simulation { Conditions }

// Simulates servers that find their core and let it choose a baseline. The roster has a line for
// each server: NAME proposes BASELINE [or BASELINE]... [knows NAME...]
data Options {
  file: cli.File?,             // the roster, which is read from standard input if there's no FILE
  seed: u64 = 1,               // the same seed repeats a run exactly
  max_delay: Delay = 100,      // the longest that a message takes, in milliseconds
  restarts: u32 = 3,           // how many times a random server goes down and comes back
  trace: Bool,                 // print each message and restart as it happens
  without: List<cli.AnyText>,  // leave this server out of the run
}

Options is cli.Cli {
  file as "FILE", max_delay as "--max-delay MS", without as "--without NAME"
}

table Exit       | code: u8 {
  separate_cores | 1
  bad_input      | 2
  lost_output    | 3
}

type Failure { exit: Exit, message: Text }

fn read_roster(file: cli.File?) -> Roster {
  bytes = io.reader_or_stdin(file?.path()).read_all() catch e {
    fail Failure { exit: :bad_input, message: "{e}" }
  }

  text = bytes.utf8() else fail Failure { exit: :bad_input, message: "the roster isn't UTF-8" }
  Roster.parse(text) catch mistake {
    fail Failure { exit: :bad_input, message: mistake.message() }
  }
}

fn leave_out(take roster: Roster, names: [Text]) -> Roster {
  if names.is_empty() { return roster }
  roster.without(names) catch refusal {
    fail Failure { exit: :bad_input, message: refusal.message() }
  }
}

fn admit(roster: Roster) -> Community {
  claim if succeeds { result.roster == roster }
  claim if Community.of(roster) fails SeparateCores { cores } {
    fails Failure { exit: :separate_cores, message }
      and report.names_each_core(message, roster, cores)
  }

  Community.of(roster) catch separate {
    fail Failure { exit: :separate_cores, message: report.rejection_text(roster, separate.cores) }
  }
}

fn run(options: Options) {
  // No server that's left out is in the run, where it could vote, send or receive.
  claim before simulation.run(simulated, _, _) {
    every listing in simulated.roster.listings {
      every name in options.without { listing.name != name.text() }
    }
  }

  whole = read_roster(options.file)
  names = options.without.map(name => name.text())
  left_out = report.names_among(whole, names)
  community = admit(leave_out(whole, names))
  conditions = Conditions {
    seed: options.seed,
    max_delay: options.max_delay,
    restarts: options.restarts,
  }

  outcome = simulation.run(community, conditions, (time, happening) => {
    if options.trace {
      Console.print(report.trace_line(community.roster, time, happening))
    }
  })

  if options.trace { Console.print("") }
  io.with_stdout(write => write(report.outcome_text(community, outcome, left_out))) catch e {
    fail Failure { exit: :lost_output, message: "the output is incomplete: {e}" }
  }
}

fn main() -> u8 {
  options = cli.read<Options>("strangers") catch e { return cli.report(e) }
  run(options) catch failure {
    return io.report(failure.exit.code, "strangers: {system.unquoted_line(failure.message)}")
  }

  0
}
