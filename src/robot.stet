// The line to the simulated robot. It gets a datagram at every pulse, such as "permit 812", and
// should move only while those say `permit`. The numbers count up, so it can drop a stale one.
import net
import tasks
import ./monitors { Monitor, Signal }

// How often a signal is written before it's given up. Twice is enough, unless word of another
// missed pulse arrives in between.
const max_writes = 4

pub type Line {
  socket: net.Socket,
  pub readonly interval: Duration,
  count: Int = 0,
  pub readonly last_sent: Signal? = none,
  pub readonly next_pulse: MonotonicTime = MonotonicTime.distant_past(),
}
  claim every method { @interval == old @interval }

pub fn Line.new(take socket: net.Socket, interval: Duration) -> Line { Line { socket, interval } }

// Sends the monitor's signal if it has changed or a pulse is due.
pub fn Line.pulse(edit self, monitor: Monitor, now: MonotonicTime) {
  claim before Line.send(_, sent) { sent == monitor.signal(now) }
  claim every Line.send(_, sent) returned _ { sent == monitor.signal(now) }
  claim @last_sent == monitor.signal(now)
  claim (last Line.send(_, sent) returned _ and @last_sent == sent)
    or (Line.send never called and @last_sent == old @last_sent)

  // Whatever the signal is, the next pulse is due within one interval of this one.
  claim if monitor.signal(now) != old @last_sent or now >= old @next_pulse {
    Line.send.calls.size == 1 and Udp.write called and @next_pulse <= now + @interval
  } else {
    Udp.write.calls.size == 0 and @next_pulse == old @next_pulse
  }

  signal = monitor.signal(now)
  if signal == @last_sent and now < @next_pulse { return }

  // Pulses keep their rhythm, but those that were missed aren't made up for in a burst.
  on_the_beat = @next_pulse + @interval
  @next_pulse = if @next_pulse <= now < on_the_beat { on_the_beat } else { now + @interval }
  @send(signal)
}

// Tells the robot to stop, since nothing will be watching it from now on.
pub fn Line.finish(edit self) {
  claim before Line.send(_, sent) { sent is :stop }
  claim Udp.write called

  as_cleanup(() => @send(:stop))
}

// A socket reports that an earlier pulse found no robot by refusing the next write, so that's
// repeated. Any other failure is ignored: a permit that's lost is safe, and the other signals are
// repeated at the next pulse.
fn Line.send(edit self, signal: Signal) {
  claim before Udp.write(_, datagram) {
    if datagram.starts_with("permit") { signal is :permit }
  }

  claim before Udp.write(_, datagram) { datagram == "{signal.name} {old @count + 1}\n" }
  claim @count == old @count + 1

  // No signal is given up for a single refusal, and none goes out twice.
  claim if last Udp.write returned :refused { Udp.write.calls.size > 1 }
  claim before Udp.write { Udp.write never called or last Udp.write returned :refused }

  @count += 1
  @last_sent = signal
  datagram = "{signal.name} {@count}\n"
  tasks.limit_waits(@interval, () => {
    for _ in 0..max_writes {
      if Udp.write(@socket, datagram) is not :refused { break }
    }
  })
}
