// Each violation's record is saved, or else printed, whatever the disk does.
import json
import time
import server/scenarios { power_loss, set_disk_fault, wait }
import /src/drafts { Draft }
import /src/main
import ./helpers/benches {
  Bench, on_bench, refused, reset, saved_records, start_permitted, start_pump, status, write_plan,
}
import ./helpers/samples { pump_plan }

with scenarios, main

test "each violation gets one record, which ends at its first cause and outlasts a power cut" {
  on_bench(() => {
    bench = Bench.new()
    _ = start_permitted(bench)
    for message in ["vision track", "arm move", "noise"] { bench.send(message) }
    wait(1s)
    expect status().contains("(saved in violation-2027-03-01T")
    expect reset().exit_code == 0
    bench.send("arm sense")
    wait(1s)
    power_loss()

    [first, second] =
      saved_records().map(text => json.parse(text))[..] else panic("not two records")
    expect first.at("summary").text() == "vision went from track to track, and not to grab"
    expect first.at("recent").items().count() == 11
    expect first.at("recent").item(10).at("checkpoint").text() == "track"
    expect second.at("cause").at("rule").text() == "overdue"
    expect second.at("recent").items().count() == 1
  })
}

test "a record has as many checkpoints as the plan's history, and the violation's own time" {
  (history, size): (Int?, Int) = each((none, 50), (3, 3))
  on_bench(() => {
    write_plan(Draft { ..pump_plan(), history })
    bench = Bench.new()
    _ = start_pump(bench)
    bench.play("pump", ["tick"], 10ms, 60)
    expect reset() == refused("there's no violation to reset")
    sent_at = Clock.now()
    bench.play("pump", ["tock", "tick"], 10ms, 1)

    record = json.parse(saved_records()[0])
    expect record.at("recent").items().count() == size
    expect record.at("recent").item(size - 1).at("checkpoint").text() == "tock"
    expect time.parse(record.at("time").text()) is some(at) and (at - sent_at).abs() < 1ms
  })
}

test "a bad disk doesn't delay the hold or the stop, and the reset waits for the record" {
  on_bench(() => {
    bench = Bench.new()
    _ = start_permitted(bench)
    set_disk_fault(each(:full, :error, :stalled("bench")))
    bench.send("arm move")
    wait(1ms)
    expect bench.signals() == "hold"
    wait(501ms)
    expect bench.signals() == "hold stop" and status().contains("(not saved")
    expect reset() == refused("the violation's record hasn't been saved yet")

    set_disk_fault(:ok)
    wait(2s)
    expect saved_records().size == 1 and reset().exit_code == 0
  })
}

test "a record that can't be saved is tried again each second" {
  on_bench(() => {
    bench = Bench.new()
    _ = start_permitted(bench)
    set_disk_fault(:full)
    bench.send("arm move")
    wait(4500ms)
    set_disk_fault(:ok)
    wait(400ms)
    expect saved_records().is_empty() and status().contains("(not saved: ")
    wait(200ms)
    expect saved_records().size == 1
  })
}

test "a shutdown saves the record that's outstanding, or else prints it" {
  on_bench(() => {
    bench = Bench.new()
    watchdog = start_permitted(bench)
    set_disk_fault(each(:full, :stalled("bench")))
    bench.send("arm move")
    wait(10ms)
    is_disk_mended = each(true, false)
    if is_disk_mended { set_disk_fault(:ok) }

    watchdog.signal(:term)
    wait(1ms)
    expect bench.signals() == "hold stop"
    if is_disk_mended {
      expect watchdog.wait_for_exit(5s) == 0 and saved_records().size == 1
    } else {
      expect watchdog.wait_for_exit(5s) == 1 and watchdog.stderr().contains("out_of_order")
    }
  })
}

test "a shutdown gives a hung disk three seconds" {
  on_bench(() => {
    bench = Bench.new()
    watchdog = start_permitted(bench)
    set_disk_fault(:stalled("bench"))
    bench.send("arm move")
    wait(10ms)
    watchdog.signal(:term)
    wait(2900ms)
    set_disk_fault(:ok)
    expect watchdog.wait_for_exit(5s) == 0 and saved_records().size == 1
  })
}

test "whatever fails, an earlier record is kept, and a reset means that the new one is safe" {
  on_bench(() => {
    bench = Bench.new()
    _ = start_permitted(bench)
    bench.send("arm move")
    wait(600ms)
    earlier = saved_records()
    expect earlier.size == 1 and reset().exit_code == 0

    // It's read once the faults have begun. If it were sent among them, the network could repeat it
    // after the reset, which would be a new violation with a record of its own.
    bench.send("noise")
    var was_reset = false
    simulate(() => {
      wait(600ms)
      was_reset = reset().exit_code == 0
    })

    power_loss()
    records = saved_records()
    expect records.first() == earlier[0] and records.size <= 2
    if was_reset { expect records.size == 2 and records[1].contains("noise") }
  })
}
