// The orders, the map and the accounts, for a cellar's own tanks.
import server/scenarios { CommandResult, run_command, write_file }
import ../main { cooperative, cooperative_orders, slow_pump, two_days, with_tool }

test "the example prints its work orders, the map and the accounts" with scenarios {
  with_tool(() => {
    write_file("cellar.txt", cooperative)
    expect run_command("cellar.txt") == CommandResult { stdout: cooperative_orders.utf8_lossy() }
  })
}

test "a cellar that's ready still gets its map" with scenarios {
  with_tool(() => {
    result = slow_pump.run("room 0\ntank A 1000 holds 999 Red")
    expect result.exit_code == 0 and result.stdout.starts_with("There's no work to do.\n")
    expect result.stdout.contains("  A     1,000 L  999 L  [######### ]   99%  Red\n")
  })
}

test "a tank that there's no time to wash is marked on the map" with scenarios {
  with_tool(() => {
    tanks = List.filled_by(7, id => "tank T{id} {100 + id} dirty\n").join("")
    result = slow_pump.run("room 0\n" + tanks)
    expect result.stdout.contains("  T0    100 L         [          ]        empty, not washed\n")
    expect result.stdout.count("ready for the harvest") == 6
  })
}

// Pumping A into F and washing A gives the room. The Syrah offers many moves that don't help.
fn one_tank_to_empty() -> Text {
  var lines = "room 10000\ntank A 10000 holds 9800 Merlot\n"
  lines += "tank F 20000 min-fill 20% holds 10000 Merlot\n"
  for id in 1..=15 {
    lines += "tank S{id} {300 + 100 * id} min-fill 20% holds {150 + 50 * id} Syrah\n"
  }

  lines
}

const one_tank_orders: [u8] = embed "../golden/one_tank.out"

test "listing more empty tanks doesn't lose the plan to empty a large one" with scenarios {
  set_time_limit(120s)
  with_tool(() => {
    expect two_days.run(one_tank_to_empty())
      == CommandResult { stdout: one_tank_orders.utf8_lossy() }

    dirty_tanks = List.filled_by(5, id => "tank D{id + 1} 2000 dirty\n").join("")
    expect two_days.run(one_tank_to_empty() + dirty_tanks).exit_code == 0
  })
}
