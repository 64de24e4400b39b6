// Lets a scene have the watchdog's sockets drop datagrams, flood or jam, as only real ones would.
import net
import sockets
import tasks

// A simulated socket never counts its drops, so the tests set that count. With none, the system
// doesn't report one.
pub type DropCount { count: Int? = 0 }
pub shared port Drops = DropCount { get, set }
with Drops = DropCount {}

pub fn DropCount.get(self) -> Int? { @count }
pub fn DropCount.set(edit self, count: Int?) { @count = count }

pub data CountingSockets {}

pub CountingSockets is Datagrams {
  forward open, set_option, bind, connect, listen, accept, local_address, accept_sender
  forward set_permissions, join_multicast, leave_multicast, send, send_path, receive, reply_from
  forward receive_local

  fn get_option(self, socket: net.Socket, what: sockets.SocketOption) -> Datagrams.get_option {
    if what is not :dropped { return Datagrams.get_option(socket, what) }
    if Drops.get() is some(count) { :ok(:number(count)) } else { :failed(:absent) }
  }
}

// A sender that's faster than the watchdog. Whenever the socket runs dry, it has sent another
// "pump tick", until none are left.
pub type Flooder { left: Int = 0, address: net.Peer? = none }
pub shared port Flood = Flooder { start, is_on, note_address, next }
with Flood = Flooder {}

pub fn Flooder.start(edit self, datagrams: Int) { @left = datagrams }
pub fn Flooder.is_on(self) -> Bool { @left > 0 }
pub fn Flooder.note_address(edit self, address: net.Peer) { @address = address }

pub fn Flooder.next(edit self) -> net.Peer? {
  if @left == 0 { return none }
  @left -= 1
  @address
}

// A write to the robot waits until this time, as if the socket had no room.
pub type Blockage { until: MonotonicTime = MonotonicTime.distant_past() }
pub shared port Jam = Blockage { start, time_left }
with Jam = Blockage {}

pub fn Blockage.start(edit self, length: Duration) { @until = Clock.monotonic() + length }
pub fn Blockage.time_left(self) -> Duration { @until - Clock.monotonic() }

pub data BusySockets {}

pub BusySockets is Udp {
  forward listen, connect, connect_public, write_all, send, send_public, receive, reply, reply_all
  forward close

  fn write(self, socket: net.Socket, bytes: [u8]) -> Udp.write {
    if Jam.time_left() > 0s and tasks.sleep(Jam.time_left()) is not :woke { return :refused }
    Udp.write(socket, bytes)
  }

  fn receive_now(self, socket: net.Socket, edit into: List<u8>, max_bytes: Int) -> Udp.receive_now {
    outcome = Udp.receive_now(socket, edit into, max_bytes)
    if outcome is :ok(_, sender) { Flood.note_address(sender) }
    if outcome is not :empty { return outcome }
    sender = Flood.next() else return :empty
    into.extend("pump tick")
    :ok(into.size, sender)
  }
}

pub fn main_on_bench() -> u8 {
  with Datagrams = CountingSockets {}, Udp = BusySockets {} { main() }
}
