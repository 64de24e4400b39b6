// The command line. README.md describes each command.
import cli
import io
import net
import settings
import sockets
import system
import server/mailbox
import ./announcements { Unprinted }
import ./control
import ./loops
import ./monitors
import ./plan_files
import ./plans { Plan }
import ./recorder { Writer }
import ./robot
import ./service
import ./shutdown
import ./threads
import ./watching

// No file is ever replaced or removed, so no record is.
claim never uses files except [
  files.read,
  io.make_private_folders,
  io.lock,
  io.save_new,
  io.sync_parent,
]

// The robot is only sent the monitor's signal or a last stop, and only an operator resets.
claim never uses Udp except [Udp.listen, Udp.connect, Udp.receive, Udp.receive_now, robot.Line.send]
claim never uses robot.Line.send except [robot.Line.pulse, robot.Line.finish]
claim never uses monitors.Monitor.reset except [watching.Watch.answer]
claim never uses watching.ask except [service.serve_operators, service.save_records]
claim never uses watching.Inbox except [watching.ask, watching.Watch.run]

// There's no way around the watch's own claims.
claim never uses monitors.Monitor.note_saving except [watching.Watch.answer]
claim never uses monitors.Monitor.catch_up except [watching.Watch.run]
claim never uses monitors.Monitor.new except [watching.Watch.new]
claim never uses robot.Line.pulse except [watching.Watch.run]
claim never uses recorder.Writer except [recorder.serve, recorder.save]
claim never uses Datagrams.get_option except [open_endpoints, watching.Watch.check_losses]

// Watches robot software for checkpoints that come too early, too late or out of order, and
// withholds permission to move.
data Options { command: Command }

type Command =
  | check(plan: cli.File)     // look for mistakes in a plan
  | run(plan: cli.File, Run)  // watch the processes, and pulse the permit
  | status(Operator)          // print what the robot is being told, and why
  | reset(Operator)           // let the processes earn the permit again

data Run {
  listen: net.Address,   // where the processes send their checkpoints, by UDP
  robot: settings.Peer,  // where to send the permit pulses, by UDP
  folder: cli.File,      // where to keep the records of violations, and the operator's socket
}

data Operator {
  folder: cli.File,  // the folder of the running watchdog
}

Options is cli.Cli { command as "COMMAND" }
Run is cli.Cli { folder as "--folder FOLDER" }
Operator is cli.Cli { folder as "--folder FOLDER" }

// The command couldn't begin its work.
data CannotStart { reason: Text }

fn read_plan(file: cli.File) -> Plan {
  source = io.read(file.path()) catch e { fail CannotStart { reason: "{e.unquoted()}" } }
  plan_files.parse(source) catch e { fail CannotStart { reason: "{file}: {e.reason}" } }
}

fn check(file: cli.File) -> u8 {
  for process in read_plan(file).processes {
    var counts = process.steps.size.with_noun("step", "steps")
    if not process.spans.is_empty() {
      counts.add(", {process.spans.size.with_noun("span", "spans")}")
    }

    if not process.marks.is_empty() {
      counts.add(", {process.marks.size.with_noun("mark", "marks")}")
    }

    Console.print("{process.name}: {counts}")
    if loops.first_unlimited(process) is some(checkpoint) {
      Console.print("{process.name}: no limit on the turns at {checkpoint}")
    }
  }

  0
}

// The lock keeps a second watchdog from taking over the operator's socket.
fn claim_folder(folder: Path) -> io.Lock {
  {
    io.make_private_folders(folder)
    io.lock("{folder}/", 0s)
  } catch e {
    reason = if e.reason is :busy {
      "another watchdog is using {folder.display()}"
    } else {
      "{e.unquoted()}"
    }

    fail CannotStart { reason }
  }
}

fn open_endpoints(options: Run) -> service.Endpoints {
  :ok(to_robot) = take Udp.connect(options.robot.host, options.robot.port)
    else fail CannotStart { reason: "can't reach the robot at {options.robot.host}" }

  checkpoints = net.listen_udp(options.listen.host, options.listen.port) catch e {
    fail CannotStart { reason: "{e}" }
  }

  if watching.count_dropped(checkpoints) is none {
    fail CannotStart { reason: "this system doesn't report the checkpoints that a socket drops" }
  }

  operators = control.listen(options.folder.path()) catch e { fail CannotStart { reason: "{e}" } }
  service.Endpoints { checkpoints, robot: to_robot, operators }
}

fn run(plan: Plan, options: Run) -> u8 {
  folder = options.folder.path()
  _lock = claim_folder(folder)
  with Writer = mailbox.new(), Unprinted = announcements.new_queue() {
    threads.run_with_helpers(
      () => recorder.serve(folder),
      () => announcements.print_all(),
      () => run_service(plan, options),
    )
  }
}

// This reports its own failures, since a helper that's stuck on a disk may never let `run` return.
fn run_service(plan: Plan, options: Run) -> u8 {
  endpoints = open_endpoints(options) catch e { return report(2, e.reason) }
  service.run(plan, endpoints) catch service.Failure(failure) {
    return match failure {
      :socket_failed => report(1, "a socket failed")
      :record_lost(record, reason) => {
        io.print_error(record.text())
        report(1, "the record above couldn't be saved: {reason}")
      }
    }
  }

  0
}

fn operate(options: Operator, command: control.Command) -> u8 {
  answer = control.ask(options.folder.path(), command) catch e {
    return report(2, "no answer from a watchdog in {options.folder}: {e}")
  }

  if answer.is_refusal { return report(1, "refused: {answer.text}") }
  Console.print(answer.text)
  0
}

fn report(exit_code: u8, message: Str) -> u8 {
  io.report(exit_code, "watchdog: {system.unquoted_line(message)}")
}

fn main() -> u8 {
  options = cli.read<Options>("watchdog") catch e { return cli.report(e) }
  {
    match options.command {
      :check(plan) => check(plan)
      :run(file, run_options) => {
        plan = read_plan(file)
        grace = shutdown.time_limit(plan)
        sockets.until_signal([:int, :term, :hup], grace, () => run(plan, run_options)).0
      }
      :status(operator) => operate(operator, :status)
      :reset(operator) => operate(operator, control.Command.new_reset())
    }
  } catch CannotStart(e) {
    report(2, e.reason)
  }
}
