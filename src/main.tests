// These tests run the real main on a simulated machine.
import server/scenarios { CommandResult, run_command, write_file }

fn with_tool(scene: fn()) { scenarios.run(main, autostart: false, scene) }

test "input that can't be used exits with 2, and prints no orders" with scenarios {
  with_tool(() => {
    expect run_command("x")
      == CommandResult { exit_code: 2, stderr: "transfers: \"x\": no such file or folder\n" }
    expect run_command("-", input: "\ntank A 5 holds 6 Red") == CommandResult {
      exit_code: 2,
      stderr: "transfers: line 2: A can't hold more than its 5 liters\n",
    }

    expect run_command("").exit_code == 2
    expect run_command("--help").stdout.contains("usage")
  })
}

const cooperative: [u8] = embed "../examples/cooperative.txt"
const cooperative_orders: [u8] = embed "golden/cooperative.out"

// The first five lines of a cellar file.
data Settings {
  start: Text = "2027-09-02",
  harvest: Text,
  min_fill: Int = 95,
  pump: Int = 20000,
  washes: Int = 2,
}

const one_day = Settings { harvest: "2027-09-03" }
const two_days = Settings { harvest: "2027-09-04" }
const until_monday = Settings { harvest: "2027-09-06" }
const until_tuesday = Settings { harvest: "2027-09-07" }
const slow_pump = Settings { start: "2027-09-01", harvest: "2027-09-04", min_fill: 90, pump: 2000 }

// The first of these lines is line 6.
fn Settings.run(self, lines: Str) -> CommandResult {
  period = "start {@start}\nharvest {@harvest}\n"
  limits = "min-fill {@min_fill}%\npump {@pump}\nwashes {@washes}\n"
  run_command("-", input: period + limits + lines)
}

test "the example prints its work orders, the map and the accounts" with scenarios {
  with_tool(() => {
    write_file("cellar.txt", cooperative)
    expect run_command("cellar.txt") == CommandResult { stdout: cooperative_orders.utf8_lossy() }
  })
}

test "a cellar that's ready still gets its map" with scenarios {
  with_tool(() => {
    result = slow_pump.run("room 0\ntank A 1000 holds 999 Red")
    expect result.exit_code == 0 and result.stdout.starts_with("There's no work to do.\n")
    expect result.stdout.contains("  A     1,000 L  999 L  [######### ]   99%  Red\n")
  })
}

test "a tank that there's no time to wash is marked on the map" with scenarios {
  with_tool(() => {
    tanks = List.filled_by(7, id => "tank T{id} {100 + id} dirty\n").join("")
    result = slow_pump.run("room 0\n" + tanks)
    expect result.stdout.contains("  T0    100 L         [          ]        empty, not washed\n")
    expect result.stdout.count("ready for the harvest") == 6
  })
}

const remnants = "room 0\ntank A 1000 holds 600 Merlot\ntank B 1000 holds 350 Syrah\n"

test "two remnants share a tank, but only if their blend is approved" with scenarios {
  with_tool(() => {
    result = slow_pump.run(remnants + "blend Rouge of Merlot Syrah")
    expect result.exit_code == 0
    expect result.stdout.contains("1.  Blend  B -> A  350 L  Syrah into Merlot, making Rouge")
    expect result.stdout.ends_with("""
        Merlot         600 L              -600 L         0 L
        Syrah          350 L              -350 L         0 L
        Rouge            0 L              +950 L       950 L
        Total          950 L                           950 L

      """)

    expect slow_pump.run(remnants).exit_code == 1
    expect slow_pump.run(
      remnants + "tank C 100 holds 100 Gamay\nblend Rouge of Merlot Gamay"
    ).exit_code == 1
  })
}

// The Syrah has to join the Gamay, but the Merlot can be racked on its own.
const one_blend_needed = """
  start 2027-09-01
  harvest 2027-09-03
  room 200
  min-fill 95%
  pump 2500
  washes 3
  tank A 500 dirty
  tank B 2000 holds 1050 Gamay
  tank C 500 min-fill 100% holds 450 Syrah
  tank D 1000 holds 1000 Merlot
  tank E 1000 min-fill 100% dirty
  rack C loss 30
  rack D loss 0

  """

test "a wine isn't blended just because another one has to be" with scenarios {
  blends = each(
    "blend Rouge of Syrah Gamay\nblend Clairet of Merlot Gamay",
    "blend Rouge of Syrah Gamay Merlot",
  )
  with_tool(() => {
    result = run_command("-", input: one_blend_needed + blends)
    expect result.exit_code == 0
    expect result.stdout.lines().first_where(line => line.starts_with("  Merlot"))
      == "  Merlot       1,000 L                         1,000 L"
  })
}

fn blocked(lines: [Str]) -> CommandResult {
  CommandResult { exit_code: 1, stdout: lines.join("\n") + "\n" }
}

test "an impossible job lists each reason" with scenarios {
  with_tool(() => {
    expect slow_pump.run("room 5000\ntank A 9000 holds 7000 Red\nrack A loss 100") == blocked([
      "No plan is possible.",
      "  - Racking A means pumping at least 6,900 L on one day, and the limit is 2,000 L.",
      "  - There are 6,900 L to rack, but only 3 working days at 2,000 L a day.",
      "  - A has to be racked, but the other tanks can't hold all the wines meanwhile.",
      "  - The harvest needs 5,000 L, but at most 2,100 L can be freed for it.",
      "  - No combination of tanks holds the 6,900 L of Red at their minimum fill. It would take 8,100 L.",
    ])
    expect slow_pump.run("room 0\ntank A 9000 holds 4000 Red\ntank B 3000") == blocked([
      "No plan is possible.",
      "  - A is below its minimum. To top it up or empty it by the first night means pumping at least 4,000 L, and the limit is 2,000 L.",
      "  - No combination of tanks holds the 4,000 L of Red at their minimum fill. It would take 3,000 L or 8,100 L.",
    ])
    expect slow_pump.run("room 0\ntank A 500 holds 480 Red\ntank B 900 holds 480 White").stdout
      .contains("there aren't enough of those for all the wines at once")
    expect slow_pump.run("room 101\ntank A 500 holds 480 Red\ntank B 100").stdout.contains(
      "No layout gives every wine tanks at their minimum fill, and leaves 101 L for the harvest."
    )
  })
}

const gave_up = "No plan was found, though one may exist. In the closest attempt:"

test "a search that fails says how close it came, and what would help" with scenarios {
  with_tool(() => {
    row = List.filled_by(4, id => "tank T{id} 1500 holds 1450 W{id}\nrack T{id} loss 50\n").join("")
    expect slow_pump.run("room 0\ntank E 1500\n" + row) == blocked([
      gave_up,
      "  - T3 still has 1,450 L of W3 on its sediment.",
      "There is a plan with 4 working days, in place of 3.",
    ])
    expect slow_pump.run("room 700\n" + List.filled_by(7, id => "tank T{id} 100 dirty\n").join(""))
      == blocked([
        gave_up,
        "  - The tanks for the harvest are empty, but aren't all washed in time.",
        "There is a plan with 4 working days, in place of 3.",
      ])
    expect slow_pump.run("room 0\ntank A 1500 holds 1500 Red\ntank B 9000\nrack A loss 0")
      == blocked([
        gave_up,
        "  - A still has 1,500 L of Red on its sediment.",
        "There is a plan with 3,000 L and 2 washes a day.",
      ])
    expect slow_pump.run("room 0\ntank A 600 holds 500 Red\ntank B 550 holds 540 White")
      == blocked([
        gave_up,
        "  - A has 500 L of Red on the first night, and its minimum is 540 L.",
        "There is a plan with one more tank of 500 L that has no minimum fill.",
      ])

    // Each wine needs another tank for the first night, and the offers come too late for that.
    halves = "room 0\ntank A 1000 holds 500 Red\ntank B 1000 holds 300 White\n"
    late = "hire C 500 from 2027-09-02 price 1\nhire D 300 from 2027-09-02 price 1"
    expect slow_pump.run(halves + late) == blocked([
      gave_up,
      "  - A has 500 L of Red on the first night, and its minimum is 900 L.",
      "  - B has 300 L of White on the first night, and its minimum is 900 L.",
      "None was found with more days or higher limits. Another empty tank or a blend may help.",
    ])
    expect slow_pump.run("room 3000 min-tank 3000\ntank A 3000 holds 2900 Red\ntank B 2900").stdout
      .contains("  - The harvest has 0 L of the 3,000 L that it needs.\n")
  })
}

fn needs_quotes(line: Int) -> CommandResult {
  CommandResult {
    exit_code: 2,
    stderr: "transfers: line {line}: put quotes around a wine's name if a # comes next\n",
  }
}

test "a comment can't follow a wine's name that has no quotes" with scenarios {
  with_tool(() => {
    expect two_days.run("""
      room 10000
      tank A 5000 holds 5000 Lot # 5
      tank B 5000 holds 5000 Lot # 6
      tank C 10000
      rack A loss 100
      rack B loss 100
      """)
      == needs_quotes(7)
    expect two_days.run("""
      room 0
      tank A 5000 holds 5000 Merlot
      tank B 5000 holds 5000 Syrah
      blend "House red" of Merlot Syrah  # approved in May
      """)
      == needs_quotes(9)
    expect two_days.run("room 0\ntank A 5000 holds 5000 Merlot #\n") == needs_quotes(7)
  })
}

test "lots with a # in their names are kept apart" with scenarios {
  with_tool(() => {
    result = two_days.run("""
      # Three lots
      room 0  # no grapes yet
      tank A 5000 holds 5000 "Lot # 5"  # by the door
      tank B 5000 holds 4900 "Lot # 6"
      tank C 2000 holds 2000 Lot#7
      tank D 1000  # new
      blend Red of Lot#7 "Lot # 6"  # approved in May
      """)
    expect result.exit_code == 0
    expect result.stdout == """
      There's no work to do.

      The cellar on harvest day, Saturday 2027-09-04
        Tank     Size    Level                Fill  Contents
        A     5,000 L  5,000 L  [##########]  100%  Lot # 5
        B     5,000 L  4,900 L  [######### ]   98%  Lot # 6
        C     2,000 L  2,000 L  [##########]  100%  Lot#7
        D     1,000 L           [          ]        empty, ready for the harvest
        Room for the harvest: 1,000 L, with 0 L needed

      Where every liter went
        Wine     At the start  Sediment  Blending  At the end
        Lot # 5       5,000 L                         5,000 L
        Lot # 6       4,900 L                         4,900 L
        Lot#7         2,000 L                         2,000 L
        Total        11,900 L                        11,900 L

      """
  })
}

// Pumping A into F and washing A gives the room. The Syrah offers many moves that don't help.
fn one_tank_to_empty() -> Text {
  var lines = "room 10000\ntank A 10000 holds 9800 Merlot\n"
  lines += "tank F 20000 min-fill 20% holds 10000 Merlot\n"
  for id in 1..=15 {
    lines += "tank S{id} {300 + 100 * id} min-fill 20% holds {150 + 50 * id} Syrah\n"
  }

  lines
}

const one_tank_orders: [u8] = embed "golden/one_tank.out"

test "listing more empty tanks doesn't lose the plan to empty a large one" with scenarios {
  set_time_limit(120s)
  with_tool(() => {
    expect two_days.run(one_tank_to_empty())
      == CommandResult { stdout: one_tank_orders.utf8_lossy() }

    dirty_tanks = List.filled_by(5, id => "tank D{id + 1} 2000 dirty\n").join("")
    expect two_days.run(one_tank_to_empty() + dirty_tanks).exit_code == 0
  })
}

test "the advice gives the washes that a plan needs" with scenarios {
  with_tool(() => {
    result = Settings { ..two_days, washes: 1 }.run("""
      room 0
      tank A 5000 holds 2000 Merlot
      tank B 5000 holds 3000 Syrah
      tank C 2000 dirty
      tank D 3000 dirty
      """)
    expect result == blocked([
      gave_up,
      "  - B has 3,000 L of Syrah on the first night, and its minimum is 4,750 L.",
      "There is a plan with 20,000 L and 2 washes a day.",
    ])
  })
}

test "the cheapest offer that's large enough is hired, and goes back washed" with scenarios {
  with_tool(() => {
    result = until_tuesday.run("""
      closed sunday
      room 0
      tank A 5000 holds 5000 Merlot
      rack A loss 100
      hire Small 4000 from 2027-09-02 until 2027-09-06 price 100
      hire Dear 5000 from 2027-09-02 price 1200
      hire H1 5000 from 2027-09-03 until 2027-09-03 price 400
      hire H2 6000 from 2027-09-02 until 2027-09-02 price 400
      """)
    expect result.exit_code == 0
    expect result.stdout == """
      Hire H1, 5,000 L, from 2027-09-03 until 2027-09-03, for 400.
      The hire comes to 400.

      Friday 2027-09-03: pump 9,800 L, wash 2 tanks
        1.  Rack   A -> H1  4,900 L  Merlot           A down to its sediment, H1 up to 4,900 L
        2.  Drain  A          100 L  Merlot sediment
        3.  Wash   A
        4.  Pump   H1 -> A  4,900 L  Merlot           H1 empty, A up to 4,900 L
        5.  Wash   H1

      The cellar on harvest day, Tuesday 2027-09-07
        Tank     Size    Level                Fill  Contents
        A     5,000 L  4,900 L  [######### ]   98%  Merlot
        Room for the harvest: 0 L, with 0 L needed

      Where every liter went
        Wine    At the start  Sediment  Blending  At the end
        Merlot       5,000 L    -100 L               4,900 L
        Total        5,000 L    -100 L               4,900 L

      """
  })
}

test "a tank that leaves on a closed day has to be washed before it" with scenarios {
  with_tool(() => {
    result = Settings { ..until_tuesday, washes: 1 }.run("""
      closed sunday
      room 0
      tank A 5000 holds 5000 Merlot
      rack A loss 100
      hire H1 5000 from 2027-09-04 until 2027-09-05 price 100
      hire H2 10000 from 2027-09-03 until 2027-09-05 price 250
      """)
    expect result.exit_code == 0
    expect result.stdout == """
      Hire H2, 10,000 L, from 2027-09-03 until 2027-09-05, for 250.
      The hire comes to 250.

      Friday 2027-09-03: pump 9,800 L, wash 1 tank
        1.  Rack   A -> H2  4,900 L  Merlot           A down to its sediment, H2 up to 4,900 L
        2.  Drain  A          100 L  Merlot sediment
        3.  Wash   A
        4.  Pump   H2 -> A  4,900 L  Merlot           H2 empty, A up to 4,900 L

      Saturday 2027-09-04: pump 0 L, wash 1 tank
        1.  Wash  H2

      The cellar on harvest day, Tuesday 2027-09-07
        Tank     Size    Level                Fill  Contents
        A     5,000 L  4,900 L  [######### ]   98%  Merlot
        Room for the harvest: 0 L, with 0 L needed

      Where every liter went
        Wine    At the start  Sediment  Blending  At the end
        Merlot       5,000 L    -100 L               4,900 L
        Total        5,000 L    -100 L               4,900 L

      """
  })
}

test "hired tanks that stay are on the map, and may keep wine or be room" with scenarios {
  with_tool(() => {
    result = one_day.run("""
      closed sunday
      room 12000
      hire H1 7000 from 2027-09-02 price 900
      tank A 10000 holds 7000 Merlot
      hire Big 20000 from 2027-09-02 until 2027-09-02 price 50
      hire Lid 9000 min-fill 20% from 2027-09-02 price 1000
      hire H2 2000 from 2027-09-02 price 300
      """)
    expect result.exit_code == 0
    expect result.stdout == """
      Hire H1, 7,000 L, from 2027-09-02 through the harvest, for 900.
      Hire H2, 2,000 L, from 2027-09-02 through the harvest, for 300.
      The hire comes to 1,200.

      Thursday 2027-09-02: pump 7,000 L, wash 1 tank
        1.  Pump  A -> H1  7,000 L  Merlot  A empty, H1 up to 7,000 L
        2.  Wash  A

      The cellar on harvest day, Friday 2027-09-03
        Tank      Size    Level                Fill  Contents
        A     10,000 L           [          ]        empty, ready for the harvest
        H1     7,000 L  7,000 L  [##########]  100%  Merlot
        H2     2,000 L           [          ]        empty, ready for the harvest
        Room for the harvest: 12,000 L, with 12,000 L needed

      Where every liter went
        Wine    At the start  Sediment  Blending  At the end
        Merlot       7,000 L                         7,000 L
        Total        7,000 L                         7,000 L

      """
  })
}

test "nothing is hired if a blend will do, even for free" with scenarios {
  with_tool(() => {
    result = until_tuesday.run("""
      closed sunday
      room 0
      tank A 5000 holds 4000 Merlot
      tank B 1000 holds 1000 Syrah
      blend Red of Merlot Syrah
      hire H1 4000 from 2027-09-02 price 0
      """)
    expect result.exit_code == 0
    expect result.stdout == """
      No tank needs to be hired.

      Thursday 2027-09-02: pump 1,000 L, wash 1 tank
        1.  Blend  B -> A  1,000 L  Syrah into Merlot, making Red  B empty, A up to 5,000 L
        2.  Wash   B

      The cellar on harvest day, Tuesday 2027-09-07
        Tank     Size    Level                Fill  Contents
        A     5,000 L  5,000 L  [##########]  100%  Red
        B     1,000 L           [          ]        empty, ready for the harvest
        Room for the harvest: 1,000 L, with 0 L needed

      Where every liter went
        Wine    At the start  Sediment  Blending  At the end
        Merlot       4,000 L            -4,000 L         0 L
        Syrah        1,000 L            -1,000 L         0 L
        Red              0 L            +5,000 L     5,000 L
        Total        5,000 L                         5,000 L

      """
  })
}

test "offers that aren't needed leave the orders as they were" with scenarios {
  with_tool(() => {
    write_file(
      "cellar.txt",
      "hire H 30000 min-fill 0% from 2027-09-02 price 0\n" + cooperative.utf8_lossy(),
    )
    expect run_command("cellar.txt") == CommandResult {
      stdout: "No tank needs to be hired.\n\n" + cooperative_orders.utf8_lossy(),
    }
  })
}

test "a tank that arrives after the last working day is still room for the harvest" with scenarios {
  with_tool(() => {
    lines = "closed sunday\nroom 900\ntank A 100\nhire H 800 from 2027-09-05 price 7"
    result = Settings { ..until_monday, washes: 1 }.run(lines)
    expect result.stdout.starts_with("""
      Hire H, 800 L, from 2027-09-05 through the harvest, for 7.
      The hire comes to 7.

      There's no work to do.
      """)
  })
}

test "a tank that arrives after the first night is too late for a half-empty one" with scenarios {
  with_tool(() => {
    lines = "closed sunday\nroom 0\ntank A 10000 holds 7000 Merlot\n"
    expect until_tuesday.run(lines + "hire H1 7000 from 2027-09-03 price 300").exit_code == 1
    expect until_tuesday.run(lines + "hire H1 7000 from 2027-09-02 price 300").exit_code == 0
  })
}

const one_to_rack = "closed sunday\nroom 0\ntank A 5000 holds 5000 Merlot\nrack A loss 100\n"

test "a mistake in an offer exits with 2" with scenarios {
  (offer, message) = each(
    (
      "H1 5000 from 2027-09-03 until 2027-09-07",
      "a hire's dates have to be from start to the day before harvest",
    ),
    ("a 5000 from 2027-09-03", "there's already a tank a"),
  )
  with_tool(() => {
    expect until_tuesday.run(one_to_rack + "hire {offer} price 400")
      == CommandResult { exit_code: 2, stderr: "transfers: line 10: {message}\n" }
  })
}

test "one more tank is advised, after the reasons" with scenarios {
  with_tool(() => {
    lines = "closed sunday\nroom 0\ntank A 10000 holds 5240 Merlot\ntank B 5000\n"
    expect until_tuesday.run(lines) == blocked([
      "No plan is possible.",
      "  - No combination of tanks holds the 5,240 L of Merlot at their minimum fill. It would take 5,000 L or 9,500 L.",
      "There is a plan with one more tank of 300 L that has no minimum fill.",
    ])
    expect until_tuesday.run(lines + "tank C 300 min-fill 0%").exit_code == 0
    expect until_tuesday.run(lines + "tank C 200 min-fill 0%").exit_code == 1
  })
}

test "the reasons and the advice allow for every offer" with scenarios {
  with_tool(() => {
    small = "hire H 3000 from 2027-09-03 until 2027-09-04 price 5\n"
    expect until_tuesday.run(one_to_rack + small) == blocked([
      "No plan is possible.",
      "  - A has to be racked, but the other tanks can't hold all the wines meanwhile.",
      "There is a plan with one more tank of 1,900 L that has no minimum fill.",
    ])

    // It comes on the Sunday, which is the last day before the harvest.
    expect until_monday.run(one_to_rack + "hire H 5000 from 2027-09-05 price 5") == blocked([
      gave_up,
      "  - A still has 5,000 L of Merlot on its sediment.",
      "There is a plan with 4 working days, in place of 3.",
    ])

    // This one goes back the same day, so more days wouldn't help.
    expect until_monday.run(one_to_rack + "hire H 5000 from 2027-09-05 until 2027-09-05 price 5")
      == blocked([
        gave_up,
        "  - A still has 5,000 L of Merlot on its sediment.",
        "There is a plan with one more tank of 4,900 L that has no minimum fill.",
      ])
  })
}

test "a tank that's left alone isn't pumped, but is on the map and in the accounts" with scenarios {
  with_tool(() => {
    result = one_day.run("""
      room 0
      tank A 5000 holds 4700 Merlot
      tank B 2000 holds 2000 Merlot
      tank C 300 holds 300 Merlot
      leave B
      """)
    expect result.exit_code == 0
    expect result.stdout == """
      Thursday 2027-09-02: pump 300 L, wash 1 tank
        1.  Pump  C -> A  300 L  Merlot  C empty, A up to 5,000 L
        2.  Wash  C

      The cellar on harvest day, Friday 2027-09-03
        Tank     Size    Level                Fill  Contents
        A     5,000 L  5,000 L  [##########]  100%  Merlot
        B     2,000 L  2,000 L  [##########]  100%  Merlot, left alone
        C       300 L           [          ]        empty, ready for the harvest
        Room for the harvest: 300 L, with 0 L needed

      Where every liter went
        Wine    At the start  Sediment  Blending  At the end
        Merlot       7,000 L                         7,000 L
        Total        7,000 L                         7,000 L

      """
  })
}

test "an empty tank that's left alone takes no wine, and isn't room" with scenarios {
  with_tool(() => {
    result = one_day.run("""
      room 5000
      leave b  # Its valve leaks.
      tank A 5000 holds 5000 Merlot
      tank B 5000
      tank C 5000 dirty
      rack A loss 100
      """)
    expect result.exit_code == 0
    expect result.stdout == """
      Thursday 2027-09-02: pump 4,900 L, wash 2 tanks
        1.  Wash   C
        2.  Rack   A -> C  4,900 L  Merlot           A down to its sediment, C up to 4,900 L
        3.  Drain  A         100 L  Merlot sediment
        4.  Wash   A

      The cellar on harvest day, Friday 2027-09-03
        Tank     Size    Level                Fill  Contents
        A     5,000 L           [          ]        empty, ready for the harvest
        B     5,000 L           [          ]        empty, left alone
        C     5,000 L  4,900 L  [######### ]   98%  Merlot
        Room for the harvest: 5,000 L, with 5,000 L needed

      Where every liter went
        Wine    At the start  Sediment  Blending  At the end
        Merlot       5,000 L    -100 L               4,900 L
        Total        5,000 L    -100 L               4,900 L

      """
  })
}

test "a tank that's left alone isn't washed, and a blend may name its wine" with scenarios {
  with_tool(() => {
    result = one_day.run("""
      room 0
      tank A 5000 holds 5000 Merlot
      tank B 2000 holds 1950 Syrah
      tank C 3000 dirty
      blend Red of Merlot Syrah
      leave B
      leave C
      """)
    expect result.exit_code == 0
    expect result.stdout == """
      There's no work to do.

      The cellar on harvest day, Friday 2027-09-03
        Tank     Size    Level                Fill  Contents
        A     5,000 L  5,000 L  [##########]  100%  Merlot
        B     2,000 L  1,950 L  [######### ]   97%  Syrah, left alone
        C     3,000 L           [          ]        empty, left alone
        Room for the harvest: 0 L, with 0 L needed

      Where every liter went
        Wine    At the start  Sediment  Blending  At the end
        Merlot       5,000 L                         5,000 L
        Syrah        1,950 L                         1,950 L
        Total        6,950 L                         6,950 L

      """
  })
}

test "a tank is hired in place of one that's left alone" with scenarios {
  with_tool(() => {
    result = one_day.run("""
      room 0
      tank A 5000 holds 5000 Merlot
      tank B 5000
      rack A loss 100
      leave B
      hire H1 5000 from 2027-09-02 until 2027-09-02 price 400
      """)
    expect result.exit_code == 0
    expect result.stdout == """
      Hire H1, 5,000 L, from 2027-09-02 until 2027-09-02, for 400.
      The hire comes to 400.

      Thursday 2027-09-02: pump 9,800 L, wash 2 tanks
        1.  Rack   A -> H1  4,900 L  Merlot           A down to its sediment, H1 up to 4,900 L
        2.  Drain  A          100 L  Merlot sediment
        3.  Wash   A
        4.  Pump   H1 -> A  4,900 L  Merlot           H1 empty, A up to 4,900 L
        5.  Wash   H1

      The cellar on harvest day, Friday 2027-09-03
        Tank     Size    Level                Fill  Contents
        A     5,000 L  4,900 L  [######### ]   98%  Merlot
        B     5,000 L           [          ]        empty, left alone
        Room for the harvest: 0 L, with 0 L needed

      Where every liter went
        Wine    At the start  Sediment  Blending  At the end
        Merlot       5,000 L    -100 L               4,900 L
        Total        5,000 L    -100 L               4,900 L

      """
  })
}

test "the reasons and the advice don't count a tank that's left alone" with scenarios {
  with_tool(() => {
    result = one_day.run("""
      room 3000
      tank A 5000 holds 5000 Merlot
      tank B 4000
      tank C 1000
      leave B
      """)
    expect result.exit_code == 1
    expect result.stdout == """
      No plan is possible.
        - The harvest needs 3,000 L, but at most 1,000 L can be freed for it.
      There is a plan with one more tank of 2,000 L that has no minimum fill.

      """
  })
}

test "leaving an unknown tank, an offer, or a tank twice exits with 2" with scenarios {
  (lines, message) = each(
    ("leave Z", "line 8: there's no tank Z"),
    (
      "leave H1\nhire H1 5000 from 2027-09-02 until 2027-09-02 price 400",
      "line 8: H1 is for hire, so it can't be left alone",
    ),
    ("leave A\nleave a", "line 9: A is already left alone"),
  )
  with_tool(() => {
    expect one_day.run("room 0\ntank A 5000 holds 5000 Merlot\n" + lines)
      == CommandResult { exit_code: 2, stderr: "transfers: {message}\n" }
  })
}

test "a tank that needs work can't be left alone, and no other tank helps" with scenarios {
  others =
    "room 0\nleave A\ntank B 5000 min-fill 0%\n" + each("", "hire H 5000 from 2027-09-02 price 1\n")
  with_tool(() => {
    expect one_day.run(others + "tank A 5000 holds 4749 Merlot") == blocked([
      "No plan is possible.",
      "  - A is below its minimum fill, but it's to be left alone.",
    ])
    expect one_day.run(others + "tank A 5000 holds 5000 Merlot\nrack A loss 0")
      == blocked(["No plan is possible.", "  - A has to be racked, but it's to be left alone."])
    expect one_day.run(others + "tank A 5000 holds 4750 Merlot").exit_code == 0
    expect one_day.run(others + "tank A 5000 min-fill 0% holds 1 Merlot").exit_code == 0
  })
}

test "every tank may be left alone" with scenarios {
  with_tool(() => {
    tanks = "tank A 5000 holds 5000 Merlot\ntank B 900\nleave B\nleave A\n"
    expect one_day.run(tanks + "room 0").exit_code == 0
    expect one_day.run(tanks + "room 800") == blocked([
      "No plan is possible.",
      "  - The harvest needs 800 L, but at most 0 L can be freed for it.",
      "There is a plan with one more tank of 800 L that has no minimum fill.",
    ])
    expect one_day.run(tanks + "room 800\nhire H 800 from 2027-09-02 price 1").stdout.contains("""
        A     5,000 L  5,000 L  [##########]  100%  Merlot, left alone
        B       900 L           [          ]        empty, left alone
        H       800 L           [          ]        empty, ready for the harvest
        Room for the harvest: 800 L, with 800 L needed
      """)
  })
}

fn spells(line: Int, name: Str) -> CommandResult {
  CommandResult {
    exit_code: 2,
    stderr: "transfers: line {line}: put quotes around \"{name}\" if it's one name, "
      + "or else around each name\n",
  }
}

test "a name without its quotes isn't taken for other wines or another tank" with scenarios {
  with_tool(() => {
    expect one_day.run("""
      room 0
      tank A 5000 holds 2500 Cabernet
      tank B 5000 holds 2500 Sauvignon
      blend Red of Merlot Cabernet Sauvignon
      tank C 1000 holds 1000 "cabernet sauvignon"
      tank D 1000 holds 1000 Merlot
      """)
      == spells(9, "cabernet sauvignon")
    expect one_day.run("""
      room 0
      tank A 5000 holds 4700 Merlot
      tank Cuve 300 holds 300 Merlot
      tank "Cuve # 2" 300 holds 300 Merlot
      leave Cuve # 2
      """)
      == spells(10, "Cuve # 2")
  })
}

test "words that are quoted, or begin in a comment, spell no longer name" with scenarios {
  with_tool(() => {
    result = one_day.run("""
      room 0
      tank Cuve 1000 holds 1000 Cabernet
      tank "Cuve # 2" 1000 holds 1000 Sauvignon
      tank C 1000 holds 1000 "Cabernet Sauvignon"
      blend Red of "Cabernet" "Sauvignon"
      leave Cuve # next to Cuve # 2
      """)
    expect result.exit_code == 0
    expect result.stdout == """
      There's no work to do.

      The cellar on harvest day, Friday 2027-09-03
        Tank         Size    Level                Fill  Contents
        Cuve      1,000 L  1,000 L  [##########]  100%  Cabernet, left alone
        Cuve # 2  1,000 L  1,000 L  [##########]  100%  Sauvignon
        C         1,000 L  1,000 L  [##########]  100%  Cabernet Sauvignon
        Room for the harvest: 0 L, with 0 L needed

      Where every liter went
        Wine                At the start  Sediment  Blending  At the end
        Cabernet                 1,000 L                         1,000 L
        Sauvignon                1,000 L                         1,000 L
        Cabernet Sauvignon       1,000 L                         1,000 L
        Total                    3,000 L                         3,000 L

      """
  })
}

test "a seventh offer doesn't raise the bill" with scenarios {
  with_tool(() => {
    result = one_day.run("""
      room 20000
      tank A 5000 holds 5000 Merlot
      hire H1 5000 from 2027-09-02 price 700
      hire H2 10000 from 2027-09-02 price 900
      hire H3 5000 from 2027-09-02 price 700
      hire H4 10000 from 2027-09-02 price 1000
      hire H5 5000 from 2027-09-02 price 600
      hire H6 2500 from 2027-09-02 price 400
      hire H7 5000 from 2027-09-02 price 800
      """)
    expect result.exit_code == 0
    expect result.stdout == """
      Hire H2, 10,000 L, from 2027-09-02 through the harvest, for 900.
      Hire H4, 10,000 L, from 2027-09-02 through the harvest, for 1,000.
      The hire comes to 1,900.
      With more than six offers, a cheaper set may exist.

      There's no work to do.

      The cellar on harvest day, Friday 2027-09-03
        Tank      Size    Level                Fill  Contents
        A      5,000 L  5,000 L  [##########]  100%  Merlot
        H2    10,000 L           [          ]        empty, ready for the harvest
        H4    10,000 L           [          ]        empty, ready for the harvest
        Room for the harvest: 20,000 L, with 20,000 L needed

      Where every liter went
        Wine    At the start  Sediment  Blending  At the end
        Merlot       5,000 L                         5,000 L
        Total        5,000 L                         5,000 L

      """
  })
}

test "with seven offers, the bill is no more than with one of them alone" with scenarios {
  with_tool(() => {
    result = one_day.run("""
      room 20000
      tank A 5000 holds 5000 Merlot
      hire H1 2500 from 2027-09-02 price 400
      hire H2 20000 from 2027-09-02 price 1500
      hire H3 5000 from 2027-09-02 price 700
      hire H4 5000 from 2027-09-02 price 600
      hire H5 5000 from 2027-09-02 price 700
      hire H6 5000 from 2027-09-02 price 800
      hire H7 20000 from 2027-09-02 price 1200
      """)
    expect result.exit_code == 0
    expect result.stdout == """
      Hire H7, 20,000 L, from 2027-09-02 through the harvest, for 1,200.
      The hire comes to 1,200.
      With more than six offers, a cheaper set may exist.

      There's no work to do.

      The cellar on harvest day, Friday 2027-09-03
        Tank      Size    Level                Fill  Contents
        A      5,000 L  5,000 L  [##########]  100%  Merlot
        H7    20,000 L           [          ]        empty, ready for the harvest
        Room for the harvest: 20,000 L, with 20,000 L needed

      Where every liter went
        Wine    At the start  Sediment  Blending  At the end
        Merlot       5,000 L                         5,000 L
        Total        5,000 L                         5,000 L

      """
  })
}

test "the first night is blamed on the tank that starts half full" with scenarios {
  with_tool(() => {
    result = run_command("-", input: """
      start 2027-09-03
      harvest 2027-09-05
      min-fill 80%
      room 4000 min-tank 4000
      pump 6000
      washes 3
      tank A 6000 holds 3000 Merlot
      tank B 7000
      tank C 5000 min-fill 20% holds 5000 Syrah
      rack C loss 1000
      tank D 4000 dirty
      tank E 5000
      """)
    expect result == blocked([
      gave_up,
      "  - A has 3,000 L of Merlot on the first night, and its minimum is 4,800 L.",
      "There is a plan with 7,000 L and 3 washes a day.",
    ])
  })
}
