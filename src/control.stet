// The operator's way in: a Unix socket in the watchdog's folder, which takes one line of JSON and
// answers with another. It's apart from the checkpoint port, so no datagram can reset the watchdog.
import error
import json { Json }
import net
import streams
import system
import tasks
import ./monitors { Refusal }

// A command can wait in the socket for any length of time, so a reset says when its operator will
// give up on it. Both ends are on one machine, and read the same clock.
pub type Command = status | reset(expires: Moment)
pub data Answer { text: Text, is_refusal: Bool = false }

// The connection that a command came by. It's quiet for just as long as the command waits, since
// that sends nothing after its line, and the system closes its end even if it's killed.
pub type Caller = net.ConnId

pub Command is Json
pub Answer is Json

const max_command_bytes = 100
const time_limit = 5s

pub fn Command.new_reset() -> Command { :reset(Clock.now() + time_limit) }

pub fn Answer.refusal(refusal: Refusal) -> Answer {
  Answer { text: refusal.reason, is_refusal: true }
}

fn socket_path(folder: Path) -> Path { "{folder}/control" }

pub fn listen(folder: Path) -> net.Conn { net.listen_at(socket_path(folder)) }

// Answers operators until it's canceled. Each has a task, so a silent one holds up nobody.
pub fn serve(
  listener: net.Conn,
  answer: concurrent fn(Command, Caller) -> Answer fails error.Error,
) {
  tasks.workers(
    () => listener.next_client(),
    client => {
      // If this fails, the operator's own command reports that it got no answer.
      tasks.limit_waits(time_limit, () => {
        command = json.decode<Command>(read_line(client, max_command_bytes))
        client.add("{json.encode(answer(command, client.id()))}\n")
      }) catch _ {}
    },
  )
}

// Sends a command to the watchdog that's using the folder.
pub fn ask(folder: Path, command: Command) -> Answer {
  tasks.limit_waits(time_limit, () => {
    watchdog = net.connect_at(socket_path(folder))
    watchdog.add("{json.encode(command)}\n")
    json.decode<Answer>(read_line(watchdog, system.no_limit))
  })
}

fn read_line(peer: net.Conn, max_bytes: Size) -> List<u8> {
  var lines = streams.LineReader.new(max_bytes)
  if not peer.next_line(edit lines) { fail error.other("the connection was closed") }
  copy lines.line()
}
