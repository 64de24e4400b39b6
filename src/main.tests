// These tests run the real main on a simulated machine.
import server/scenarios { CommandResult, run_command, write_file }

with scenarios

const demo_plan: [u8] = embed "../demo/plan.json"

fn on_bench(scene: fn()) {
  scenarios.run(main, autostart: false, files: [("plan.json", demo_plan)], scene)
}

test "check lists a plan's processes, or says what's wrong" {
  on_bench(() => {
    expect run_command("check plan.json")
      == CommandResult { stdout: "arm: 4 steps\nvision: 2 steps\n" }
    expect run_command("check x")
      == CommandResult { exit_code: 2, stderr: "watchdog: x: no such file or folder\n" }

    write_file("bad.json", demo_plan.replace(`"to": "move"`, `"to": "mvoe"`))
    expect run_command("check bad.json")
      == CommandResult { exit_code: 2, stderr: "watchdog: bad.json: arm: no step leaves mvoe\n" }
  })
}
