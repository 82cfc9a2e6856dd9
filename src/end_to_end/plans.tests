// The orders, the map and the accounts, for a cellar's own tanks.
import server/scenarios { CommandResult, run_command, write_file }
import ../main {
  Settings, cooperative, cooperative_orders, one_day, slow_pump, two_days, with_tool,
}

const readme: [u8] = embed "../../README.md"
const small: [u8] = embed "../../examples/small.txt"

fn is_shown_in_readme(text: Str) -> Bool {
  indented = text.lines().map(line => if line.is_empty() { "" } else { "    {line}" })
  readme.contains("\n\n" + indented.join("\n") + "\n\n")
}

test "README.md's first plan runs as it's shown" with scenarios {
  with_tool(() => {
    write_file("cellar.txt", small)
    result = run_command("cellar.txt")
    expect result.exit_code == 0
    expect is_shown_in_readme(small.utf8_lossy()) and is_shown_in_readme(result.stdout)
  })
}

test "the example prints its work orders, the map and the accounts" with scenarios {
  with_tool(() => {
    write_file("cellar.txt", cooperative)
    expect run_command("cellar.txt") == CommandResult { stdout: cooperative_orders.utf8_lossy() }
  })
}

test "a cellar that's ready still gets its map" with scenarios {
  with_tool(() => {
    result = slow_pump.run("room 0\ntank A 1000 holds 999 Red")
    expect result.exit_code == 0 and result.stdout.starts_with("There's no work to do.\n")
    expect result.stdout.contains("  A     1,000 L  999 L  [######### ]   99%  Red\n")
  })
}

test "racking may take several days, and skips those that are closed" with scenarios {
  with_tool(() => {
    settings = Settings { start: "2027-09-03", harvest: "2027-09-08", pump: 2000, washes: 1 }
    result = settings.run("""
      room 6100
      closed sunday 2027-09-04
      tank A 6100 min-fill 10% holds 6100 Merlot
      tank B 6000 min-fill 10%
      rack A loss 100
      """)
    expect result.exit_code == 0
    expect result.stdout == """
      Friday 2027-09-03: pump 2,000 L, wash 0 tanks
        1.  Rack  A -> B  2,000 L  Merlot  A down to 4,100 L, B up to 2,000 L

      Monday 2027-09-06: pump 2,000 L, wash 0 tanks
        1.  Rack  A -> B  2,000 L  Merlot  A down to 2,100 L, B up to 4,000 L

      Tuesday 2027-09-07: pump 2,000 L, wash 1 tank
        1.  Rack   A -> B  2,000 L  Merlot           A down to its sediment, B up to 6,000 L
        2.  Drain  A         100 L  Merlot sediment
        3.  Wash   A

      The cellar on harvest day, Wednesday 2027-09-08
        Tank     Size    Level                Fill  Contents
        A     6,100 L           [          ]        empty, ready for the harvest
        B     6,000 L  6,000 L  [##########]  100%  Merlot
        Room for the harvest: 6,100 L, with 6,100 L needed

      Where every liter went
        Wine    At the start  Sediment  Blending  At the end
        Merlot       6,100 L    -100 L               6,000 L
        Total        6,100 L    -100 L               6,000 L

      """
  })
}

test "a tank that there's no time to wash is marked on the map" with scenarios {
  with_tool(() => {
    tanks = List.filled_by(7, id => "tank T{id} {100 + id} dirty\n").join("")
    result = slow_pump.run("room 0\n" + tanks)
    expect result.stdout.contains("  T0    100 L         [          ]        empty, not washed\n")
    expect result.stdout.count("ready for the harvest") == 6
  })
}

test "the harvest's tank is washed first, and a spare wash goes to the largest" with scenarios {
  with_tool(() => {
    result = one_day.run("""
      room 3000 min-tank 3000
      tank A 1000 dirty
      tank B 2000 dirty
      tank C 3000 dirty
      tank D 2999
      """)
    expect result.exit_code == 0
    expect result.stdout == """
      Thursday 2027-09-02: pump 0 L, wash 2 tanks
        1.  Wash  C
        2.  Wash  B

      The cellar on harvest day, Friday 2027-09-03
        Tank     Size  Level                Fill  Contents
        A     1,000 L         [          ]        empty, not washed
        B     2,000 L         [          ]        empty, washed
        C     3,000 L         [          ]        empty, ready for the harvest
        D     2,999 L         [          ]        empty, washed
        Room for the harvest: 3,000 L, with 3,000 L needed

      Where every liter went
        Wine   At the start  Sediment  Blending  At the end
        Total           0 L                             0 L

      """
  })
}

// Pumping A into F and washing A gives the room. The Syrah offers many moves that don't help.
fn one_tank_to_empty() -> Text {
  var lines = "room 10000\ntank A 10000 holds 9800 Merlot\n"
  lines += "tank F 20000 min-fill 20% holds 10000 Merlot\n"
  for id in 1..=15 {
    lines += "tank S{id} {300 + 100 * id} min-fill 20% holds {150 + 50 * id} Syrah\n"
  }

  lines
}

const one_tank_orders: [u8] = embed "../golden/one_tank.out"

test "listing more empty tanks doesn't lose the plan to empty a large one" with scenarios {
  set_time_limit(120s)
  with_tool(() => {
    expect two_days.run(one_tank_to_empty())
      == CommandResult { stdout: one_tank_orders.utf8_lossy() }

    dirty_tanks = List.filled_by(5, id => "tank D{id + 1} 2000 dirty\n").join("")
    expect two_days.run(one_tank_to_empty() + dirty_tanks).exit_code == 0
  })
}
