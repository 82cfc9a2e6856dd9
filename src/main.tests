// Runs the real main on a simulated machine. The tests in end_to_end/ use these helpers, and have a
// file for each subject.
import server/scenarios { CommandResult, run_command }

pub fn with_tool(scene: fn()) { scenarios.run(main, autostart: false, scene) }

pub const cooperative: [u8] = embed "../examples/cooperative.txt"
pub const cooperative_orders: [u8] = embed "golden/cooperative.out"

// The first five lines of a cellar file.
pub data Settings {
  start: Text = "2027-09-02",
  harvest: Text,
  min_fill: Int = 95,
  pump: Int = 20000,
  washes: Int = 2,
}

pub const one_day = Settings { harvest: "2027-09-03" }
pub const two_days = Settings { harvest: "2027-09-04" }
pub const until_monday = Settings { harvest: "2027-09-06" }
pub const until_tuesday = Settings { harvest: "2027-09-07" }

pub const slow_pump = Settings {
  start: "2027-09-01",
  harvest: "2027-09-04",
  min_fill: 90,
  pump: 2000,
}

// The first of these lines is line 6.
pub fn Settings.run(self, lines: Str) -> CommandResult {
  period = "start {@start}\nharvest {@harvest}\n"
  limits = "min-fill {@min_fill}%\npump {@pump}\nwashes {@washes}\n"
  run_command("-", input: period + limits + lines)
}

pub fn blocked(lines: [Str]) -> CommandResult {
  CommandResult { exit_code: 1, stdout: lines.join("\n") + "\n" }
}

pub const one_to_rack = "closed sunday\nroom 0\ntank A 5000 holds 5000 Merlot\nrack A loss 100\n"

test "input that can't be used exits with 2, and prints no orders" with scenarios {
  with_tool(() => {
    expect run_command("x")
      == CommandResult { exit_code: 2, stderr: "transfers: \"x\": no such file or folder\n" }
    expect run_command("-", input: "\ntank A 5 holds 6 Red") == CommandResult {
      exit_code: 2,
      stderr: "transfers: line 2: A can't hold more than its 5 liters\n",
    }

    expect run_command("").exit_code == 2
    expect run_command("--help").stdout.contains("usage")
  })
}
