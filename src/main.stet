// The command line. README.md describes each command.
import cli
import io
import net
import settings
import sockets
import system
import ./plans { Plan }
import ./watching

// How long a shutdown may take.
const grace = 5s

// Watches robot software for checkpoints that come too early, too late or out of order, and
// withholds permission to move.
data Options { command: Command }

type Command =
  | check(plan: cli.File)     // look for mistakes in a plan
  | run(plan: cli.File, Run)  // watch the processes, and pulse the permit

data Run {
  listen: net.Address,   // where the processes send their checkpoints, by UDP
  robot: settings.Peer,  // where to send the permit pulses, by UDP
}

Options is cli.Cli { command as "COMMAND" }
Run is cli.Cli

// The command couldn't begin its work.
data CannotStart { reason: Text }

fn read_plan(file: cli.File) -> Plan {
  source = io.read(file.path()) catch e { fail CannotStart { reason: "{e.unquoted()}" } }
  plans.parse(source) catch e { fail CannotStart { reason: "{file}: {e.reason}" } }
}

fn check(file: cli.File) -> u8 {
  for process in read_plan(file).processes {
    Console.print("{process.name}: {process.steps.size.with_noun("step", "steps")}")
  }

  0
}

fn run(file: cli.File, options: Run) -> u8 {
  plan = read_plan(file)
  checkpoints = net.listen_udp(options.listen.host, options.listen.port) catch e {
    fail CannotStart { reason: "{e}" }
  }

  :ok(to_robot) = take Udp.connect(options.robot.host, options.robot.port)
    else fail CannotStart { reason: "can't reach the robot at {options.robot.host}" }

  watching.run(plan, checkpoints, to_robot) catch watching.SocketFailed(_) {
    return report(1, "the socket for checkpoints failed")
  }

  0
}

fn report(exit_code: u8, message: Str) -> u8 {
  io.report(exit_code, "watchdog: {system.unquoted_line(message)}")
}

fn main() -> u8 {
  options = cli.read<Options>("watchdog") catch e { return cli.report(e) }
  {
    match options.command {
      :check(plan) => check(plan)
      :run(plan, run_options) =>
        sockets.until_signal([:int, :term, :hup], grace, () => run(plan, run_options)).0
    }
  } catch CannotStart(e) {
    report(2, e.reason)
  }
}
