// These tests run the real main on a simulated machine.
import json
import time
import server/scenarios { CommandResult, power_loss, run_command, set_disk_fault, wait }
import ./drafts { Draft }
import ./scenes/helpers/benches {
  Bench, on_bench, refused, reset, run_arguments, saved_records, start_permitted, start_pump,
  start_watchdog, status, write_plan,
}
import ./scenes/helpers/samples { pump_plan }

with scenarios, main

test "a port that's taken is reported" {
  on_bench(() => {
    _taken = Udp.listen("127.0.0.1", 7400)
    stderr = "watchdog: can't listen on port 7400: the address is already in use\n"
    expect run_command(run_arguments) == CommandResult { exit_code: 2, stderr }
  })
}

test "a folder has one watchdog, and an operator is told if it has none" {
  on_bench(() => {
    result = reset()
    expect result.exit_code == 2 and result.stderr.contains("no answer from a watchdog in bench")
    _ = start_watchdog()
    expect run_command(run_arguments)
      == CommandResult { exit_code: 2, stderr: "watchdog: another watchdog is using bench\n" }
  })
}

test "each violation gets one record, which ends at its first cause and outlasts a power cut" {
  on_bench(() => {
    bench = Bench.new()
    _ = start_permitted(bench)
    for message in ["vision track", "arm move", "noise"] { bench.send(message) }
    wait(1s)
    expect status().contains("(saved in violation-2027-03-01T")
    expect reset().exit_code == 0
    bench.send("arm sense")
    wait(1s)
    power_loss()

    [first, second] =
      saved_records().map(text => json.parse(text))[..] else panic("not two records")
    expect first.at("summary").text() == "vision went from track to track, and not to grab"
    expect first.at("recent").items().count() == 11
    expect first.at("recent").item(10).at("checkpoint").text() == "track"
    expect second.at("cause").at("rule").text() == "overdue"
    expect second.at("recent").items().count() == 1
  })
}

test "a record has as many checkpoints as the plan's history, and the violation's own time" {
  (history, size): (Int?, Int) = each((none, 50), (3, 3))
  on_bench(() => {
    write_plan(Draft { ..pump_plan(), history })
    bench = Bench.new()
    _ = start_pump(bench)
    bench.play("pump", ["tick"], 10ms, 60)
    expect reset() == refused("there's no violation to reset")
    sent_at = Clock.now()
    bench.play("pump", ["tock", "tick"], 10ms, 1)

    record = json.parse(saved_records()[0])
    expect record.at("recent").items().count() == size
    expect record.at("recent").item(size - 1).at("checkpoint").text() == "tock"
    expect time.parse(record.at("time").text()) is some(at) and (at - sent_at).abs() < 1ms
  })
}

test "a bad disk doesn't delay the hold or the stop, and the reset waits for the record" {
  on_bench(() => {
    bench = Bench.new()
    _ = start_permitted(bench)
    set_disk_fault(each(:full, :error, :stalled("bench")))
    bench.send("arm move")
    wait(1ms)
    expect bench.signals() == "hold"
    wait(501ms)
    expect bench.signals() == "hold stop" and status().contains("(not saved")
    expect reset() == refused("the violation's record hasn't been saved yet")

    set_disk_fault(:ok)
    wait(2s)
    expect saved_records().size == 1 and reset().exit_code == 0
  })
}

test "a shutdown saves the record that's outstanding, or else prints it" {
  on_bench(() => {
    bench = Bench.new()
    watchdog = start_permitted(bench)
    set_disk_fault(each(:full, :stalled("bench")))
    bench.send("arm move")
    wait(10ms)
    is_disk_mended = each(true, false)
    if is_disk_mended { set_disk_fault(:ok) }

    watchdog.signal(:term)
    wait(1ms)
    expect bench.signals() == "hold stop"
    if is_disk_mended {
      expect watchdog.wait_for_exit(5s) == 0 and saved_records().size == 1
    } else {
      expect watchdog.wait_for_exit(5s) == 1 and watchdog.stderr().contains("out_of_order")
    }
  })
}

test "a record that can't be saved is tried again each second" {
  on_bench(() => {
    bench = Bench.new()
    _ = start_permitted(bench)
    set_disk_fault(:full)
    bench.send("arm move")
    wait(4500ms)
    set_disk_fault(:ok)
    wait(400ms)
    expect saved_records().is_empty() and status().contains("(not saved: ")
    wait(200ms)
    expect saved_records().size == 1
  })
}

test "a shutdown gives a hung disk three seconds" {
  on_bench(() => {
    bench = Bench.new()
    watchdog = start_permitted(bench)
    set_disk_fault(:stalled("bench"))
    bench.send("arm move")
    wait(10ms)
    watchdog.signal(:term)
    wait(2900ms)
    set_disk_fault(:ok)
    expect watchdog.wait_for_exit(5s) == 0 and saved_records().size == 1
  })
}

test "whatever fails, an earlier record is kept, and a reset means that the new one is safe" {
  on_bench(() => {
    bench = Bench.new()
    _ = start_permitted(bench)
    bench.send("arm move")
    wait(600ms)
    earlier = saved_records()
    expect earlier.size == 1 and reset().exit_code == 0

    // It's read once the faults have begun. If it were sent among them, the network could repeat it
    // after the reset, which would be a new violation with a record of its own.
    bench.send("noise")
    var was_reset = false
    simulate(() => {
      wait(600ms)
      was_reset = reset().exit_code == 0
    })

    power_loss()
    records = saved_records()
    expect records.first() == earlier[0] and records.size <= 2
    if was_reset { expect records.size == 2 and records[1].contains("noise") }
  })
}

test "each change is printed with its time" {
  on_bench(() => {
    bench = Bench.new()
    watchdog = start_permitted(bench)
    bench.send("arm move")
    wait(1s)

    lines = watchdog.stdout().lines().map(line => copy line)
    expect lines.all(line => line.starts_with("2027-03-01T"))
    cause = "arm went from move to move, and not to sense"
    saved = "saved in {io.list_names("bench").last() else "nothing"}"
    expect lines.map(line => copy (line.cut(' ').1 else "")) == [
      "stop: waiting for the first reset",
      "standby: waiting for a clean cycle from arm, vision",
      "permit: every process is keeping to its plan",
      "hold: {cause} (not saved yet)",
      "hold: {cause} ({saved})",
      "stop: {cause} ({saved})",
    ]
  })
}

test "the stop at a shutdown is printed too" {
  on_bench(() => {
    watchdog = start_permitted(Bench.new())
    watchdog.signal(:term)
    expect watchdog.wait_for_exit(1s) == 0
    expect watchdog.stdout().ends_with(" stop: the watchdog is shutting down\n")
  })
}

type Ending = signaled | socket_failed

test "whenever and however a run ends, the output has every signal that the robot was sent" {
  (message_count, ending) = (each(0..=3), each(Ending.all))
  on_bench(() => {
    write_plan(pump_plan())
    bench = Bench.new()
    watchdog = start_watchdog()
    expect reset().exit_code == 0
    bench.play("pump", ["tick", "tick", "tock"][..message_count], each(0ms, 1ms, 600ms), 1)
    match ending {
      :signaled => watchdog.signal(:term)
      :socket_failed => Drops.set(none)
    }

    expect watchdog.wait_for_exit(1s) is not none
    var printed = watchdog.stdout().lines().map(line => copy (line.words().get(1) else ""))
    printed.dedup()
    expect printed.join(" ").replace(":", "") == bench.signals()
  })
}

test "the watch goes on when nobody reads its output" {
  on_bench(() => {
    bench = Bench.new()
    watchdog = start_permitted(bench)
    watchdog.close_output()
    wait(1s)
    expect bench.signals() == "permit hold stop" and watchdog.exit_code() is none
  })
}
