// The command line. README.md describes each command.
import cli
import io
import system
import ./plans { Plan }

// Watches robot software for checkpoints that come too early, too late or out of order, and
// withholds permission to move.
data Options { command: Command }

type Command =
  | check(plan: cli.File)  // look for mistakes in a plan

Options is cli.Cli { command as "COMMAND" }

// The command couldn't begin its work.
data CannotStart { reason: Text }

fn read_plan(file: cli.File) -> Plan {
  source = io.read(file.path()) catch e { fail CannotStart { reason: "{e.unquoted()}" } }
  plans.parse(source) catch e { fail CannotStart { reason: "{file}: {e.reason}" } }
}

fn check(file: cli.File) -> u8 {
  for process in read_plan(file).processes {
    Console.print("{process.name}: {process.steps.size.with_noun("step", "steps")}")
  }

  0
}

fn report(exit_code: u8, message: Str) -> u8 {
  io.report(exit_code, "watchdog: {system.unquoted_line(message)}")
}

fn main() -> u8 {
  options = cli.read<Options>("watchdog") catch e { return cli.report(e) }
  {
    match options.command {
      :check(plan) => check(plan)
    }
  } catch CannotStart(e) {
    report(2, e.reason)
  }
}
