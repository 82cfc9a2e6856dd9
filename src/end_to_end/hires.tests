// Which offers are taken, and how hired tanks are used.
import server/scenarios { CommandResult, run_command, write_file }
import ../main {
  Settings, cooperative, cooperative_orders, one_day, one_to_rack, until_monday, until_tuesday,
  with_tool,
}

test "the cheapest offer that's large enough is hired, and goes back washed" with scenarios {
  with_tool(() => {
    result = until_tuesday.run("""
      closed sunday
      room 0
      tank A 5000 holds 5000 Merlot
      rack A loss 100
      hire Small 4000 from 2027-09-02 until 2027-09-06 price 100
      hire Dear 5000 from 2027-09-02 price 1200
      hire H1 5000 from 2027-09-03 until 2027-09-03 price 400
      hire H2 6000 from 2027-09-02 until 2027-09-02 price 400
      """)
    expect result.exit_code == 0
    expect result.stdout == """
      Hire H1, 5,000 L, from 2027-09-03 until 2027-09-03, for 400.
      The hire comes to 400.

      Friday 2027-09-03: pump 9,800 L, wash 2 tanks
        1.  Rack   A -> H1  4,900 L  Merlot           A down to its sediment, H1 up to 4,900 L
        2.  Drain  A          100 L  Merlot sediment
        3.  Wash   A
        4.  Pump   H1 -> A  4,900 L  Merlot           H1 empty, A up to 4,900 L
        5.  Wash   H1

      The cellar on harvest day, Tuesday 2027-09-07
        Tank     Size    Level                Fill  Contents
        A     5,000 L  4,900 L  [######### ]   98%  Merlot
        Room for the harvest: 0 L, with 0 L needed

      Where every liter went
        Wine    At the start  Sediment  Blending  At the end
        Merlot       5,000 L    -100 L               4,900 L
        Total        5,000 L    -100 L               4,900 L

      """
  })
}

test "hired tanks that stay are on the map, and may keep wine or be room" with scenarios {
  with_tool(() => {
    result = one_day.run("""
      closed sunday
      room 12000
      hire H1 7000 from 2027-09-02 price 900
      tank A 10000 holds 7000 Merlot
      hire Big 20000 from 2027-09-02 until 2027-09-02 price 50
      hire Lid 9000 min-fill 20% from 2027-09-02 price 1000
      hire H2 2000 from 2027-09-02 price 300
      """)
    expect result.exit_code == 0
    expect result.stdout == """
      Hire H1, 7,000 L, from 2027-09-02 through the harvest, for 900.
      Hire H2, 2,000 L, from 2027-09-02 through the harvest, for 300.
      The hire comes to 1,200.

      Thursday 2027-09-02: pump 7,000 L, wash 1 tank
        1.  Pump  A -> H1  7,000 L  Merlot  A empty, H1 up to 7,000 L
        2.  Wash  A

      The cellar on harvest day, Friday 2027-09-03
        Tank      Size    Level                Fill  Contents
        A     10,000 L           [          ]        empty, ready for the harvest
        H1     7,000 L  7,000 L  [##########]  100%  Merlot
        H2     2,000 L           [          ]        empty, ready for the harvest
        Room for the harvest: 12,000 L, with 12,000 L needed

      Where every liter went
        Wine    At the start  Sediment  Blending  At the end
        Merlot       7,000 L                         7,000 L
        Total        7,000 L                         7,000 L

      """
  })
}

test "a tank that leaves on a closed day has to be washed before it" with scenarios {
  with_tool(() => {
    result = Settings { ..until_tuesday, washes: 1 }.run("""
      closed sunday
      room 0
      tank A 5000 holds 5000 Merlot
      rack A loss 100
      hire H1 5000 from 2027-09-04 until 2027-09-05 price 100
      hire H2 10000 from 2027-09-03 until 2027-09-05 price 250
      """)
    expect result.exit_code == 0
    expect result.stdout == """
      Hire H2, 10,000 L, from 2027-09-03 until 2027-09-05, for 250.
      The hire comes to 250.

      Friday 2027-09-03: pump 9,800 L, wash 1 tank
        1.  Rack   A -> H2  4,900 L  Merlot           A down to its sediment, H2 up to 4,900 L
        2.  Drain  A          100 L  Merlot sediment
        3.  Wash   A
        4.  Pump   H2 -> A  4,900 L  Merlot           H2 empty, A up to 4,900 L

      Saturday 2027-09-04: pump 0 L, wash 1 tank
        1.  Wash  H2

      The cellar on harvest day, Tuesday 2027-09-07
        Tank     Size    Level                Fill  Contents
        A     5,000 L  4,900 L  [######### ]   98%  Merlot
        Room for the harvest: 0 L, with 0 L needed

      Where every liter went
        Wine    At the start  Sediment  Blending  At the end
        Merlot       5,000 L    -100 L               4,900 L
        Total        5,000 L    -100 L               4,900 L

      """
  })
}

test "a tank that arrives after the last working day is still room for the harvest" with scenarios {
  with_tool(() => {
    lines = "closed sunday\nroom 900\ntank A 100\nhire H 800 from 2027-09-05 price 7"
    result = Settings { ..until_monday, washes: 1 }.run(lines)
    expect result.stdout.starts_with("""
      Hire H, 800 L, from 2027-09-05 through the harvest, for 7.
      The hire comes to 7.

      There's no work to do.
      """)
  })
}

test "a tank that arrives after the first night is too late for a half-empty one" with scenarios {
  with_tool(() => {
    lines = "closed sunday\nroom 0\ntank A 10000 holds 7000 Merlot\n"
    expect until_tuesday.run(lines + "hire H1 7000 from 2027-09-03 price 300").exit_code == 1
    expect until_tuesday.run(lines + "hire H1 7000 from 2027-09-02 price 300").exit_code == 0
  })
}

test "nothing is hired if a blend will do, even for free" with scenarios {
  with_tool(() => {
    result = until_tuesday.run("""
      closed sunday
      room 0
      tank A 5000 holds 4000 Merlot
      tank B 1000 holds 1000 Syrah
      blend Red of Merlot Syrah
      hire H1 4000 from 2027-09-02 price 0
      """)
    expect result.exit_code == 0
    expect result.stdout == """
      No tank needs to be hired.

      Thursday 2027-09-02: pump 1,000 L, wash 1 tank
        1.  Blend  B -> A  1,000 L  Syrah into Merlot, making Red  B empty, A up to 5,000 L
        2.  Wash   B

      The cellar on harvest day, Tuesday 2027-09-07
        Tank     Size    Level                Fill  Contents
        A     5,000 L  5,000 L  [##########]  100%  Red
        B     1,000 L           [          ]        empty, ready for the harvest
        Room for the harvest: 1,000 L, with 0 L needed

      Where every liter went
        Wine    At the start  Sediment  Blending  At the end
        Merlot       4,000 L            -4,000 L         0 L
        Syrah        1,000 L            -1,000 L         0 L
        Red              0 L            +5,000 L     5,000 L
        Total        5,000 L                         5,000 L

      """
  })
}

test "a cheaper offer is taken, even if it means blending" with scenarios {
  with_tool(() => {
    result = Settings { ..one_day, pump: 4000, washes: 1 }.run("""
      room 2000
      tank A 5000 holds 4000 Merlot
      tank B 1000 holds 1000 Syrah
      blend Red of Merlot Syrah
      hire H1 4000 from 2027-09-02 price 900
      hire H2 1000 from 2027-09-02 price 100
      """)
    expect result.exit_code == 0
    expect result.stdout == """
      Hire H2, 1,000 L, from 2027-09-02 through the harvest, for 100.
      The hire comes to 100.

      Thursday 2027-09-02: pump 1,000 L, wash 1 tank
        1.  Blend  B -> A  1,000 L  Syrah into Merlot, making Red  B empty, A up to 5,000 L
        2.  Wash   B

      The cellar on harvest day, Friday 2027-09-03
        Tank     Size    Level                Fill  Contents
        A     5,000 L  5,000 L  [##########]  100%  Red
        B     1,000 L           [          ]        empty, ready for the harvest
        H2    1,000 L           [          ]        empty, ready for the harvest
        Room for the harvest: 2,000 L, with 2,000 L needed

      Where every liter went
        Wine    At the start  Sediment  Blending  At the end
        Merlot       4,000 L            -4,000 L         0 L
        Syrah        1,000 L            -1,000 L         0 L
        Red              0 L            +5,000 L     5,000 L
        Total        5,000 L                         5,000 L

      """
  })
}

test "offers that aren't needed leave the orders as they were" with scenarios {
  with_tool(() => {
    write_file(
      "cellar.txt",
      "hire H 30000 min-fill 0% from 2027-09-02 price 0\n" + cooperative.utf8_lossy(),
    )
    expect run_command("cellar.txt") == CommandResult {
      stdout: "No tank needs to be hired.\n\n" + cooperative_orders.utf8_lossy(),
    }
  })
}

test "a seventh offer doesn't raise the bill" with scenarios {
  with_tool(() => {
    result = one_day.run("""
      room 20000
      tank A 5000 holds 5000 Merlot
      hire H1 5000 from 2027-09-02 price 700
      hire H2 10000 from 2027-09-02 price 900
      hire H3 5000 from 2027-09-02 price 700
      hire H4 10000 from 2027-09-02 price 1000
      hire H5 5000 from 2027-09-02 price 600
      hire H6 2500 from 2027-09-02 price 400
      hire H7 5000 from 2027-09-02 price 800
      """)
    expect result.exit_code == 0
    expect result.stdout == """
      Hire H2, 10,000 L, from 2027-09-02 through the harvest, for 900.
      Hire H4, 10,000 L, from 2027-09-02 through the harvest, for 1,000.
      The hire comes to 1,900.
      With more than six offers, a cheaper set may exist.

      There's no work to do.

      The cellar on harvest day, Friday 2027-09-03
        Tank      Size    Level                Fill  Contents
        A      5,000 L  5,000 L  [##########]  100%  Merlot
        H2    10,000 L           [          ]        empty, ready for the harvest
        H4    10,000 L           [          ]        empty, ready for the harvest
        Room for the harvest: 20,000 L, with 20,000 L needed

      Where every liter went
        Wine    At the start  Sediment  Blending  At the end
        Merlot       5,000 L                         5,000 L
        Total        5,000 L                         5,000 L

      """
  })
}

test "with seven offers, the bill is no more than with one of them alone" with scenarios {
  with_tool(() => {
    result = one_day.run("""
      room 20000
      tank A 5000 holds 5000 Merlot
      hire H1 2500 from 2027-09-02 price 400
      hire H2 20000 from 2027-09-02 price 1500
      hire H3 5000 from 2027-09-02 price 700
      hire H4 5000 from 2027-09-02 price 600
      hire H5 5000 from 2027-09-02 price 700
      hire H6 5000 from 2027-09-02 price 800
      hire H7 20000 from 2027-09-02 price 1200
      """)
    expect result.exit_code == 0
    expect result.stdout == """
      Hire H7, 20,000 L, from 2027-09-02 through the harvest, for 1,200.
      The hire comes to 1,200.
      With more than six offers, a cheaper set may exist.

      There's no work to do.

      The cellar on harvest day, Friday 2027-09-03
        Tank      Size    Level                Fill  Contents
        A      5,000 L  5,000 L  [##########]  100%  Merlot
        H7    20,000 L           [          ]        empty, ready for the harvest
        Room for the harvest: 20,000 L, with 20,000 L needed

      Where every liter went
        Wine    At the start  Sediment  Blending  At the end
        Merlot       5,000 L                         5,000 L
        Total        5,000 L                         5,000 L

      """
  })
}

test "racking an offer is a mistake in the rack line" with scenarios {
  with_tool(() => {
    result = one_day.run("""
      room 0
      tank A 5000 holds 5000 Merlot
      rack h1 loss 100
      hire H1 5000 from 2027-09-02 price 400
      """)
    expect result == CommandResult {
      exit_code: 2,
      stderr: "transfers: line 8: H1 is for hire, so it can't be racked\n",
    }
  })
}

test "a mistake in an offer exits with 2" with scenarios {
  (offer, message) = each(
    (
      "H1 5000 from 2027-09-03 until 2027-09-07",
      "a hire's dates have to be from start to the day before harvest",
    ),
    ("a 5000 from 2027-09-03", "there's already a tank a"),
  )
  with_tool(() => {
    expect until_tuesday.run(one_to_rack + "hire {offer} price 400")
      == CommandResult { exit_code: 2, stderr: "transfers: line 10: {message}\n" }
  })
}
