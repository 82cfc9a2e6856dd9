// These tests run the real main on a simulated machine.
import server/scenarios { CommandResult, run_command }

fn with_tool(scene: fn()) { scenarios.run(main, autostart: false, scene) }

test "input that can't be used exits with 2, and prints no orders" with scenarios {
  with_tool(() => {
    expect run_command("x")
      == CommandResult { exit_code: 2, stderr: "transfers: \"x\": no such file or folder\n" }
    expect run_command("-", input: "\ntank A 5 holds 6 Red") == CommandResult {
      exit_code: 2,
      stderr: "transfers: line 2: A can't hold more than its 5 liters\n",
    }

    expect run_command("").exit_code == 2
    expect run_command("--help").stdout.contains("usage")
  })
}
