// These tests run the real main on a simulated machine.
import server/scenarios { CommandResult, run_command, write_file }

fn with_tool(scene: fn()) { scenarios.run(main, autostart: false, scene) }

test "input that can't be used exits with 2, and prints no orders" with scenarios {
  with_tool(() => {
    expect run_command("x")
      == CommandResult { exit_code: 2, stderr: "transfers: \"x\": no such file or folder\n" }
    expect run_command("-", input: "\ntank A 5 holds 6 Red") == CommandResult {
      exit_code: 2,
      stderr: "transfers: line 2: A can't hold more than its 5 liters\n",
    }

    expect run_command("").exit_code == 2
    expect run_command("--help").stdout.contains("usage")
  })
}

const cooperative: [u8] = embed "../examples/cooperative.txt"
const cooperative_orders: [u8] = embed "golden/cooperative.out"

const settings = "start 2027-09-01\nharvest 2027-09-04\nmin-fill 90%\npump 2000\nwashes 2\n"

fn run_on(lines: Str) -> CommandResult { run_command("-", input: settings + lines) }

test "the example prints its work orders, the map and the accounts" with scenarios {
  with_tool(() => {
    write_file("cellar.txt", cooperative)
    expect run_command("cellar.txt") == CommandResult { stdout: cooperative_orders.utf8_lossy() }
  })
}

test "a cellar that's ready still gets its map" with scenarios {
  with_tool(() => {
    result = run_on("room 0\ntank A 1000 holds 999 Red")
    expect result.exit_code == 0 and result.stdout.starts_with("There's no work to do.\n")
    expect result.stdout.contains("  A     1,000 L  999 L  [######### ]   99%  Red\n")
  })
}

test "a tank that there's no time to wash is marked on the map" with scenarios {
  with_tool(() => {
    tanks = List.filled_by(7, id => "tank T{id} {100 + id} dirty\n").join("")
    result = run_on("room 0\n" + tanks)
    expect result.stdout.contains("  T0    100 L         [          ]        empty, not washed\n")
    expect result.stdout.count("ready for the harvest") == 6
  })
}

const remnants = "room 0\ntank A 1000 holds 600 Merlot\ntank B 1000 holds 350 Syrah\n"

test "two remnants share a tank, but only if their blend is approved" with scenarios {
  with_tool(() => {
    result = run_on(remnants + "blend Rouge of Merlot Syrah")
    expect result.exit_code == 0
    expect result.stdout.contains("1.  Blend  B -> A  350 L  Syrah into Merlot, making Rouge")
    expect result.stdout.ends_with("""
        Merlot         600 L              -600 L         0 L
        Syrah          350 L              -350 L         0 L
        Rouge            0 L              +950 L       950 L
        Total          950 L                           950 L

      """)

    expect run_on(remnants).exit_code == 1
    expect run_on(remnants + "tank C 100 holds 100 Gamay\nblend Rouge of Merlot Gamay").exit_code
      == 1
  })
}
