// The reasons and the advice that are printed when there's no plan.
import server/scenarios { run_command }
import ../main {
  Settings, blocked, one_to_rack, slow_pump, two_days, until_monday, until_tuesday, with_tool,
}

test "an impossible job lists each reason" with scenarios {
  with_tool(() => {
    expect slow_pump.run("room 5000\ntank A 9000 holds 7000 Red\nrack A loss 100") == blocked([
      "No plan is possible.",
      "  - Racking A means pumping at least 6,900 L on one day, and the limit is 2,000 L.",
      "  - There are 6,900 L to rack, but only 3 working days at 2,000 L a day.",
      "  - A has to be racked, but the other tanks can't hold all the wines meanwhile.",
      "  - The harvest needs 5,000 L, but at most 2,100 L can be freed for it.",
      "  - No combination of tanks holds the 6,900 L of Red at their minimum fill. It would take 8,100 L.",
    ])
    expect slow_pump.run("room 0\ntank A 9000 holds 4000 Red\ntank B 3000") == blocked([
      "No plan is possible.",
      "  - A is below its minimum. To top it up or empty it by the first night means pumping at least 4,000 L, and the limit is 2,000 L.",
      "  - No combination of tanks holds the 4,000 L of Red at their minimum fill. It would take 3,000 L or 8,100 L.",
    ])
    expect slow_pump.run("room 0\ntank A 500 holds 480 Red\ntank B 900 holds 480 White").stdout
      .contains("there aren't enough of those for all the wines at once")
    expect slow_pump.run("room 101\ntank A 500 holds 480 Red\ntank B 100").stdout.contains(
      "No layout gives every wine tanks at their minimum fill, and leaves 101 L for the harvest."
    )
  })
}

const gave_up = "No plan was found, though one may exist. In the closest attempt:"

test "a search that fails says how close it came, and what would help" with scenarios {
  with_tool(() => {
    row = List.filled_by(4, id => "tank T{id} 1500 holds 1450 W{id}\nrack T{id} loss 50\n").join("")
    expect slow_pump.run("room 0\ntank E 1500\n" + row) == blocked([
      gave_up,
      "  - T3 still has 1,450 L of W3 on its sediment.",
      "There is a plan with 4 working days, in place of 3.",
    ])
    expect slow_pump.run("room 700\n" + List.filled_by(7, id => "tank T{id} 100 dirty\n").join(""))
      == blocked([
        gave_up,
        "  - The tanks for the harvest are empty, but aren't all washed in time.",
        "There is a plan with 4 working days, in place of 3.",
      ])
    expect slow_pump.run("room 0\ntank A 1500 holds 1500 Red\ntank B 9000\nrack A loss 0")
      == blocked([
        gave_up,
        "  - A still has 1,500 L of Red on its sediment.",
        "There is a plan with 3,000 L and 2 washes a day.",
      ])
    expect slow_pump.run("room 0\ntank A 600 holds 500 Red\ntank B 550 holds 540 White")
      == blocked([
        gave_up,
        "  - A has 500 L of Red on the first night, and its minimum is 540 L.",
        "There is a plan with one more tank of 500 L that has no minimum fill.",
      ])

    // Each wine needs another tank for the first night, and the offers come too late for that.
    halves = "room 0\ntank A 1000 holds 500 Red\ntank B 1000 holds 300 White\n"
    late = "hire C 500 from 2027-09-02 price 1\nhire D 300 from 2027-09-02 price 1"
    expect slow_pump.run(halves + late) == blocked([
      gave_up,
      "  - A has 500 L of Red on the first night, and its minimum is 900 L.",
      "  - B has 300 L of White on the first night, and its minimum is 900 L.",
      "None was found with more days or higher limits. Another empty tank or a blend may help.",
    ])
    expect slow_pump.run("room 3000 min-tank 3000\ntank A 3000 holds 2900 Red\ntank B 2900").stdout
      .contains("  - The harvest has 0 L of the 3,000 L that it needs.\n")
  })
}

test "the first night is blamed on the tank that starts half full" with scenarios {
  with_tool(() => {
    result = run_command("-", input: """
      start 2027-09-03
      harvest 2027-09-05
      min-fill 80%
      room 4000 min-tank 4000
      pump 6000
      washes 3
      tank A 6000 holds 3000 Merlot
      tank B 7000
      tank C 5000 min-fill 20% holds 5000 Syrah
      rack C loss 1000
      tank D 4000 dirty
      tank E 5000
      """)
    expect result == blocked([
      gave_up,
      "  - A has 3,000 L of Merlot on the first night, and its minimum is 4,800 L.",
      "There is a plan with 7,000 L and 3 washes a day.",
    ])
  })
}

test "the advice gives the days that the washing needs" with scenarios {
  with_tool(() => {
    result = Settings { ..two_days, washes: 1 }.run("""
      room 3000
      tank A 1000 dirty
      tank B 1000 dirty
      tank C 1000 dirty
      """)
    expect result.exit_code == 1
    expect result.stdout == """
      No plan was found, though one may exist. In the closest attempt:
        - The tanks for the harvest are empty, but aren't all washed in time.
      There is a plan with 3 working days, in place of 2.

      """
  })
}

test "the advice gives the washes that a plan needs" with scenarios {
  with_tool(() => {
    result = Settings { ..two_days, washes: 1 }.run("""
      room 0
      tank A 5000 holds 2000 Merlot
      tank B 5000 holds 3000 Syrah
      tank C 2000 dirty
      tank D 3000 dirty
      """)
    expect result == blocked([
      gave_up,
      "  - B has 3,000 L of Syrah on the first night, and its minimum is 4,750 L.",
      "There is a plan with 20,000 L and 2 washes a day.",
    ])
  })
}

test "one more tank is advised, after the reasons" with scenarios {
  with_tool(() => {
    lines = "closed sunday\nroom 0\ntank A 10000 holds 5240 Merlot\ntank B 5000\n"
    expect until_tuesday.run(lines) == blocked([
      "No plan is possible.",
      "  - No combination of tanks holds the 5,240 L of Merlot at their minimum fill. It would take 5,000 L or 9,500 L.",
      "There is a plan with one more tank of 300 L that has no minimum fill.",
    ])
    expect until_tuesday.run(lines + "tank C 300 min-fill 0%").exit_code == 0
    expect until_tuesday.run(lines + "tank C 200 min-fill 0%").exit_code == 1
  })
}

test "the reasons and the advice allow for every offer" with scenarios {
  with_tool(() => {
    small = "hire H 3000 from 2027-09-03 until 2027-09-04 price 5\n"
    expect until_tuesday.run(one_to_rack + small) == blocked([
      "No plan is possible.",
      "  - A has to be racked, but the other tanks can't hold all the wines meanwhile.",
      "There is a plan with one more tank of 1,900 L that has no minimum fill.",
    ])

    // It comes on the Sunday, which is the last day before the harvest.
    expect until_monday.run(one_to_rack + "hire H 5000 from 2027-09-05 price 5") == blocked([
      gave_up,
      "  - A still has 5,000 L of Merlot on its sediment.",
      "There is a plan with 4 working days, in place of 3.",
    ])

    // This one goes back the same day, so more days wouldn't help.
    expect until_monday.run(one_to_rack + "hire H 5000 from 2027-09-05 until 2027-09-05 price 5")
      == blocked([
        gave_up,
        "  - A still has 5,000 L of Merlot on its sediment.",
        "There is a plan with one more tank of 4,900 L that has no minimum fill.",
      ])
  })
}
